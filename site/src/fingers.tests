// A finger never builds or plants a move that it hasn't tried first.
import test_tabs { BrowserTab, css, wait }
import ./playing { houses_built, middle_of, open_phone, room, site, totals, touch }

with test_tabs

// The labels of the houses that are only being tried.
fn planned(tab: BrowserTab) -> List<Text> {
  first = houses_built(tab)
  List.filled_by(tab.count(css(".planned")), i => room(tab, first + i))
}

// Choosing the seed, or a card again, makes the camera glide.
test "a first tap only tries a house or a plot that slides under the finger" {
  set_time_limit(120s)
  (control, key, other_key) = each(
    ("#site-20", "1", "s"),
    ("#site-23", "1", "s"),
    ("#plot-near_left", "s", "1"),
    ("#plot-far_right", "s", "1"),
  )
  tab = open_phone(12)
  tab.set_frame_rate(4)
  tab.press("s")
  tab.press(key)
  wait(1500ms)
  place = middle_of(tab, css("{control} .ring"))
  tab.press(other_key)
  wait(1500ms)

  tab.press(key)
  touch(tab, place)
  wait(1500ms)
  tab.finger_up()
  expect totals(tab) == ["124", "10"] and tab.count(css("{control}.aimed")) == 1
  tab.tap(css("{control} .ring"))
  expect houses_built(tab) == if key == "s" { 26 } else { 27 }
}

test "whatever happens during a tap, it makes no move but the one that was shown as it began" {
  set_time_limit(120s)
  (control, other) = each(("#site-23", "#site-20"), ("#plot-near_left", "#plot-far_right"))
  tab = open_phone(12)
  tab.set_frame_rate(4)
  tab.click("Wind")
  if control.starts_with("#plot") { tab.press("s") }
  (tried, tapped) =
    each((control, "{control} .ring"), (control, ".advice button"), (other, "{control} .ring"))
  tab.tap(css("{tried} .ring"))
  wait(1s)
  shown = planned(tab)

  touch(tab, middle_of(tab, css(tapped)))
  meanwhile = each("nothing", "flip", "card", "aim here", "aim elsewhere")
  match meanwhile {
    "flip" => tab.press("f")
    "card" => tab.press("3")
    "aim here" => tab.focus(css(control))
    "aim elsewhere" => tab.focus(css(other))
    else => {}
  }

  tab.finger_up()
  built = List.filled_by(houses_built(tab) - 25, i => room(tab, 25 + i))
  expect built.is_empty() or (built == shown and tried == control)
  if meanwhile == "nothing" and tried == control { expect built == shown and not built.is_empty() }
}

test "a finger that drags from the house that's being tried builds nothing, then or at its next tap" {
  set_time_limit(120s)
  tab = open_phone(12)
  tab.click("Wind")
  tab.tap(css("#site-23 .ring"))
  wait(1s)
  (x, y) = middle_of(tab, css("#site-23 .ring"))
  touch(tab, (x, y))
  tab.finger_move(css("html"), x - 80.0, y)
  tab.finger_up()
  wait(1s)
  touch(tab, each((20.0, 150.0), middle_of(tab, "Zoom in"), middle_of(tab, "Zoom out")))
  tab.finger_up()
  expect totals(tab) == ["124", "10"] and tab.count(css(".planned")) == 2
}

test "a second tap builds the roof that the first one tried" {
  tab = open_phone(12)
  tab.tap(css("#site-20 .ring"))
  expect tab.is_visible("226 tiles = 133 + 93") and tab.has_text(css(".advice"), "Bjorn gives up")
  expect totals(tab)[1] == "10"
  tab.tap(css("#site-20 .ring"))
  expect totals(tab)[1] == "9"
}

test "one click, Enter, or Build after one tap builds, even if a finger has been elsewhere" {
  set_time_limit(120s)
  tab = open_phone(12)
  tab.set_frame_rate(4)
  touch(tab, (20.0, 150.0))
  tab.finger_up()
  wait(1s)
  match each("click", "enter", "build", "enter on build") {
    "click" => tab.click(css("#site-23 .ring"))
    "enter" => tab.press_in(site(23), "enter")
    way => {
      tab.tap(css("#site-23 .ring"))
      if way == "build" { tab.tap("Build") } else { tab.press_in("Build", "enter") }
    }
  }

  expect totals(tab) == ["131", "11"]
}

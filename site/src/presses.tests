// Whether a click, a tap or a key builds. test_tabs has no wide finger or stylus, so those are
// tried by scripts in test/.
import test_tabs { BrowserTab, css, role, wait }
import ./playing {
  add_roof, choose, houses_built, is_zoomed_in, middle_of, open_free_town, open_phone, open_saved,
  open_town, plot, room, site, straight_tower, totals, touch_at,
}
import ./rules/diary { Diary }

with test_tabs

// With a mouse.

test "pointing at a house tries the roof on, and clicking builds it" {
  tab = open_town()
  choose(tab, "Barn")
  tab.hover(site(0))
  expect tab.count(css(".house.planned")) == 2 and houses_built(tab) == 1
  tab.hover("Flip")
  expect tab.count(css(".house")) == 1
  tab.click(site(0))
  expect houses_built(tab) == 3 and tab.count(site(0)) == 0
  expect tab.name_of(site(1)) == "Roof house 2, 6,710 tiles at 35°"
  expect tab.name_of(site(2)) == "Roof house 3, 3,290 tiles at 55°"
}

test "a pointer tries a sapling and plants it, and a double click doesn't roof it too" {
  tab = open_free_town()
  tab.click("Wind")
  tab.click(css(".seeds"))
  tab.hover(plot(:near_left))
  expect tab.count(css(".planned")) == 1 and houses_built(tab) == 1
  if each(false, true) { tab.double_click(plot(:near_left)) } else { tab.click(plot(:near_left)) }
  expect houses_built(tab) == 2
}

// With a finger, which never builds or plants a move that it hasn't tried first.

test "a finger's first tap only tries the roof on" {
  tab = open_town()
  tab.tap(site(0))
  tab.tap("Flip")
  expect tab.count(css(".house.planned")) == 2
  tab.tap(site(0))
  expect houses_built(tab) == 3
}

test "a finger's first tap only tries a sapling" {
  tab = open_saved(Diary { town: 7, mode: :free }, has_touch: true)
  tab.resize(390, 760)
  tab.tap("Wind")
  tab.tap(css(".seeds"))
  tab.tap(plot(:far_right))
  expect tab.count(css(".planned")) == 1 and houses_built(tab) == 1
  tab.tap(each(plot(:far_right), "Plant"))
  expect houses_built(tab) == 2
}

test "a second tap builds the roof that the first one tried" {
  tab = open_phone(12)
  tab.tap(css("#site-20 .ring"))
  expect tab.is_visible("226 tiles = 133 + 93") and tab.has_text(css(".advice"), "Bjorn gives up")
  expect totals(tab)[1] == "10"
  tab.tap(css("#site-20 .ring"))
  expect totals(tab)[1] == "9"
}

test "one click, Enter, or Build after one tap builds, even if a finger has been elsewhere" {
  set_time_limit(120s)
  tab = open_phone(12)
  tab.set_frame_rate(4)
  touch_at(tab, (20.0, 150.0))
  tab.finger_up()
  wait(1s)
  match each("click", "enter", "build", "enter on build") {
    "click" => tab.click(css("#site-23 .ring"))
    "enter" => tab.press_in(site(23), "enter")
    way => {
      tab.tap(css("#site-23 .ring"))
      if way == "build" { tab.tap("Build") } else { tab.press_in("Build", "enter") }
    }
  }

  expect totals(tab) == ["131", "11"]
}

// Choosing the seed, or a card again, makes the camera glide.
test "a first tap only tries a house or a plot that slides under the finger" {
  set_time_limit(120s)
  (control, key, other_key) = each(
    ("#site-20", "1", "s"),
    ("#site-23", "1", "s"),
    ("#plot-near_left", "s", "1"),
    ("#plot-far_right", "s", "1"),
  )
  tab = open_phone(12)
  tab.set_frame_rate(4)
  tab.press("s")
  tab.press(key)
  wait(1500ms)
  place = middle_of(tab, css("{control} .ring"))
  tab.press(other_key)
  wait(1500ms)

  tab.press(key)
  touch_at(tab, place)
  wait(1500ms)
  tab.finger_up()
  expect totals(tab) == ["124", "10"] and tab.count(css("{control}.aimed")) == 1
  tab.tap(css("{control} .ring"))
  expect houses_built(tab) == if key == "s" { 26 } else { 27 }
}

// The labels of the houses that are only being tried.
fn planned(tab: BrowserTab) -> List<Text> {
  first = houses_built(tab)
  List.filled_by(tab.count(css(".planned")), i => room(tab, first + i))
}

test "whatever happens during a tap, it makes no move but the one that was shown as it began" {
  set_time_limit(120s)
  (control, other) = each(("#site-23", "#site-20"), ("#plot-near_left", "#plot-far_right"))
  tab = open_phone(12)
  tab.set_frame_rate(4)
  tab.click("Wind")
  if control.starts_with("#plot") { tab.press("s") }
  (first, tapped) =
    each((control, "{control} .ring"), (control, ".advice button"), (other, "{control} .ring"))
  tab.tap(css("{first} .ring"))
  wait(1s)
  shown = planned(tab)

  touch_at(tab, middle_of(tab, css(tapped)))
  meanwhile = each("nothing", "flip", "card", "aim here", "aim elsewhere")
  match meanwhile {
    "flip" => tab.press("f")
    "card" => tab.press("3")
    "aim here" => tab.focus(css(control))
    "aim elsewhere" => tab.focus(css(other))
    else => {}
  }

  tab.finger_up()
  built = List.filled_by(houses_built(tab) - 25, i => room(tab, 25 + i))
  expect built.is_empty() or (built == shown and first == control)
  if meanwhile == "nothing" and first == control { expect built == shown and not built.is_empty() }
}

test "a tap on a roofed house builds nothing, shows no tooltip and doesn't end the try" {
  tab = open_phone(12)
  tab.set_frame_rate(4)
  tab.tap(css("#site-23 .ring"))
  wait(1s)
  tab.tap(css("#house-0 .wall"))
  wait(1s)
  expect totals(tab) == ["124", "10"] and tab.texts(role(:tooltip)).is_empty()
  expect tab.texts(css(".advice h2")) == ["1,144 tiles = 671 + 473"]
}

test "a finger that drags from the house that's being tried builds nothing, then or at its next tap" {
  set_time_limit(120s)
  tab = open_phone(12)
  tab.click("Wind")
  tab.tap(css("#site-23 .ring"))
  wait(1s)
  (x, y) = middle_of(tab, css("#site-23 .ring"))
  touch_at(tab, (x, y))
  tab.finger_move(css("html"), x - 80.0, y)
  tab.finger_up()
  wait(1s)
  touch_at(tab, each((20.0, 150.0), middle_of(tab, "Zoom in"), middle_of(tab, "Zoom out")))
  tab.finger_up()
  expect totals(tab) == ["124", "10"] and tab.count(css(".planned")) == 2
}

test "a tap on the + at the top of a tall town tries a roof there, and another builds it" {
  set_time_limit(120s)
  tab = open_saved(straight_tower(23), has_touch: true)
  tab.resize(390, 760)
  tab.set_frame_rate(4)
  if each(false, true) { tab.tap("Wind") }
  for roofs_left in ["37", "36"] {
    touch_at(tab, middle_of(tab, css("#site-45 .sign")))
    tab.finger_up()
    expect totals(tab)[1] == roofs_left
    expect tab.is_visible("571 tiles = 286 + 285") == (roofs_left == "37")
  }
}

// The top house is about 4 pixels wide, and can sway further than that during a tap.
test "at any moment of the wind, a tap is on the house that the finger came down on" {
  set_time_limit(120s)
  tab = open_saved(straight_tower(23), has_touch: true)
  tab.resize(390, 760)
  tab.set_frame_rate(4)
  wait(each(500ms, 1750ms, 3s, 4250ms))
  for roofs_left in ["37", "36"] {
    touch_at(tab, middle_of(tab, css("#site-45 .sign")))
    wait(250ms)
    tab.finger_up()
    expect totals(tab)[1] == roofs_left
    expect tab.is_visible("571 tiles = 286 + 285") == (roofs_left == "37")
  }
}

// Two presses in quick succession.

test "two quick taps build a roof, and don't zoom in" {
  tab = open_town()
  tab.tap(site(0))
  tab.tap(site(0))
  expect not is_zoomed_in(tab) and houses_built(tab) == 3
}

// The tip of the first house's marker is where the larger house on a lean-to will be.
test "a double click builds only one roof" {
  tab = open_free_town()
  choose(tab, "Lean-to")
  marker = tab.bounding_box(css("#site-0 .rafters"))
  tab.point_at(css(".stage"), marker.x + marker.width / 2.0, marker.y)
  for _ in 0..2 {
    tab.pointer_down()
    tab.pointer_up()
    wait(100ms)
  }

  expect houses_built(tab) == 3
}

test "a double click on a house doesn't zoom in" {
  tab = open_town()
  tab.double_click(site(0))
  expect not is_zoomed_in(tab) and houses_built(tab) == 3
}

test "two presses at any speed build on a house, and only zoom in elsewhere" {
  set_time_limit(120s)
  (is_on_house, gap) = each((true, 50ms), (true, 320ms), (true, 450ms), (false, 50ms))
  by_finger = each(false, true)
  tab = open_town()
  tab.click("Wind")
  box = tab.bounding_box(css("#site-0 .ring"))
  (x, y) = (box.x + if is_on_house { 20.0 } else { -100.0 }, box.y + box.height / 2.0)
  for _ in 0..2 {
    if by_finger {
      tab.finger_down(css(".stage"), x, y)
      tab.finger_up()
    } else {
      tab.point_at(css(".stage"), x, y)
      tab.pointer_down()
      tab.pointer_up()
    }

    wait(gap)
  }

  expect (is_zoomed_in(tab), houses_built(tab)) == if is_on_house { (false, 3) } else { (true, 1) }
}

// With Enter or Space.

test "Enter builds one roof even if it's held, and moves on to the larger new house" {
  tab = open_town()
  add_roof(tab, 0, "Barn")
  tab.focus(site(1))
  tab.key_down("enter")
  tab.key_repeat("enter")
  expect houses_built(tab) == 5 and tab.is_focused(site(3))
}

test "Enter doesn't build on one house while the forecast is for another" {
  tab = open_town(roofs: 1)
  tab.focus(site(1))
  tab.hover(site(2))
  expect tab.texts(css(".advice h2")) == ["3,290 tiles = 2,468 + 822"]
  tab.press("enter")
  expect tab.count(site(1)) == 1
}

test "however the mouse and the keys are mixed, a key builds no roof but the one that's shown" {
  set_time_limit(120s)
  tab = open_town(roofs: 1)
  tab.click("Sound")
  tab.focus(site(1))
  for step in [each(0..5), each(0..5)] {
    match step {
      0 => tab.hover(site(1))
      1 => tab.hover(site(2))
      2 => tab.focus(site(2))
      3 => tab.hover("Flip")
      else => tab.press("f")
    }
  }

  shown = tab.texts(css(".advice p"))
  was_tried_on = tab.count(css(".planned")) == 2
  tab.press(each("enter", "space"))
  if houses_built(tab) == 3 {
    tab.press("enter")
  } else if was_tried_on {
    expect [3, 4].map(house => room(tab, house)) == shown[..2]
  }

  // Where the first press only brings the aim back, the second builds.
  expect houses_built(tab) == 5
}

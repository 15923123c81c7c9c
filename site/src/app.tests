import test_tabs { BrowserTab, css, open_tab, role, wait }
import ./playing { choose, houses_built, open_free_town, open_town, sample_moves }

with test_tabs

test "a town starts as one house with a bear in it, under four pools of sunlight" {
  tab = open_town()
  expect tab.attribute(css(".house"), "data-home") == "bear"
  expect tab.attribute(css(".house"), "transform") == "matrix(1 0 0 1 0 -50)"
  expect tab.texts(css(".pool")) == List.filled(4, "+2 roofs")
}

test "a card gives each slope's share and turn, and flipping swaps them" {
  tab = open_town()
  choose(tab, "Barn")
  slopes = css(".roof-card[aria-pressed=true] .slopes > span")
  expect tab.texts(slopes) == ["67% ↶35°", "33% ↷55°"]
  tab.click(each("Flip", css(".roof-card[aria-pressed=true]")))
  expect tab.texts(slopes) == ["33% ↶55°", "67% ↷35°"]
}

test "keys choose a roof, flip it and undo it" {
  tab = open_town(roofs: 1)
  for key in ["3", "f", "4"] { tab.press(key) }
  expect tab.texts(css(".roof-card[aria-pressed=true]")) == ["Lean-to 12% ↶70° 88% ↷20°"]
  tab.press("ctrl+z")
  tab.press("ctrl+z")
  expect houses_built(tab) == 1
}

test "Ctrl+Z undoes one roof even if it's held" {
  tab = open_town(roofs: 10)
  tab.key_down("ctrl")
  tab.key_down("z")
  for _ in 0..12 { tab.key_repeat("z") }
  expect houses_built(tab) == 19
}

fn screen_without_tooltip(tab: BrowserTab) -> List<Text> {
  tips = tab.texts(role(:tooltip))
  tab.screen().lines().map(text => "{text}").filter(text => not tips.has(text))
}

// This tries keys that have no shortcut too, so that it covers one that's added later.
test "no key changes any more for being held" {
  set_time_limit(120s)
  tab = open_town(roofs: 4)
  if each(false, true) { tab.key_down("ctrl") }
  for letter in "1234567890abcdefghijklmnopqrstuvwxyz".chars {
    key = "{letter}"
    tab.key_down(key)
    pressed = screen_without_tooltip(tab)
    tab.key_repeat(key)
    expect screen_without_tooltip(tab) == pressed
    tab.key_up(key)
  }
}

test "the keyboard can find out who lives in a house, as the pointer can" {
  tab = open_town(roofs: 1)
  if each(true, false) { tab.hover(css(".house:first-child")) } else { tab.press("n") }
  wait(1s)
  expect tab.texts(role(:tooltip)) == ["10,000 tiles at 0°, for Bruno the bear"]
}

test "holding N goes on from house to house" {
  tab = open_town(roofs: 1)
  tab.key_down("n")
  for _ in 0..2 { tab.key_repeat("n") }
  wait(1s)
  expect tab.texts(role(:tooltip)) == ["3,290 tiles at 55°, for Ada"]
}

test "every tooltip on the page can be reached by Tab, or by going from house to house" {
  set_time_limit(120s)
  tab = open_free_town(moves: sample_moves(2))
  tab.set_frame_rate(4)
  step = each("n", "p")
  var tips = Set<Text>()
  for key in List.filled(31, "tab") + List.filled(5, step) {
    tab.press(key)
    wait(500ms)
    for tip in tab.texts(role(:tooltip)) { tips.add(tip) }
  }

  expect tips.size == tab.count(css("[data-tip]"))
}

test "the town's keys do nothing while the help is open" {
  tab = open_town(roofs: 1)
  tab.press("?")
  tab.press("ctrl+z")
  tab.click("Back to the town")
  expect houses_built(tab) == 3 and tab.count(css("dialog")) == 0
}

test "the help says that rooms are judged in still air" {
  tab = open_town()
  tab.press("?")
  expect tab.has_text(css("dialog"), "Size and tilt are judged in still air.")
}

test "the help explains saplings, and lists their key" {
  tab = open_town()
  tab.press("?")
  expect tab.has_text(css("dialog"), "You earn a seed with your 10th roof")
  expect tab.has_text(css("dialog"), "One between two trees is worth 6.")
  tab.click("Keyboard shortcuts")
  expect tab.is_visible("Choose a seed")
}

test "the help explains the hammock" {
  tab = open_town()
  tab.press("?")
  expect tab.has_text(css("dialog"), "Each town has one hammock")
  expect tab.has_text(css("dialog"), "Whoever has it can stand any tilt")
}

test "a phone shows the picture, the hand and the whole line at once" {
  tab = open_town(roofs: 8)
  (width, height) = each((390, 760), (844, 390))
  tab.resize(width, height)
  wait(1s)
  expect not tab.overflows_horizontally(css("html"))
  (register, last) =
    (tab.bounding_box(css(".register")), tab.bounding_box(css(".line li:last-child")))
  expect last.y + last.height <= register.y + register.height
  buttons = tab.bounding_box(css(".tools"))
  expect not tab.bounding_boxes(css(".house")).any(house => house.overlaps(buttons))
  for box in tab.bounding_boxes(css(".house, .roof-card, .line li")) {
    expect box.x >= 0.0 and box.x + box.width <= F64(width)
    expect box.y >= 0.0 and box.y + box.height <= F64(height)
  }
}

test "the sound stays off once it's been turned off" {
  tab = open_town()
  expect tab.attribute("Sound", "aria-pressed") == "true"
  tab.click("Sound")
  tab.reload()
  expect tab.attribute("Sound", "aria-pressed") == "false"
}

// This finds the switches for itself, so that it covers one that's added later.
test "each switch over the picture is the same after a reload, and in another tab" {
  tab = open_town()
  other = open_tab("/")
  var switches = 0
  for place in 1..=tab.count(css(".tools button")) {
    switch = css(".tools button:nth-child({place})")
    before = tab.attribute(switch, "aria-pressed") else continue
    switches += 1
    tab.click(switch)
    tab.reload()
    expect tab.attribute(switch, "aria-pressed") != before
    expect other.attribute(switch, "aria-pressed") != before
  }

  expect switches >= 2
}

test "random clicks and keys never break the page" {
  set_time_limit(120s)
  tab = open_town(roofs: each(0, 13, 22))
  tab.set_frame_rate(4)
  tab.run_random_steps(40)
}

// The keyboard's shortcuts. Enter and Space are in presses.tests, and N and P in
// picture/scene.tests.
import test_tabs { BrowserTab, css, role }
import ./playing { houses_built, open_free_town, open_town }

with test_tabs

test "keys choose a roof, flip it and undo it" {
  tab = open_town(roofs: 1)
  for key in ["3", "f", "4"] { tab.press(key) }
  expect tab.texts(css(".roof-card[aria-pressed=true]")) == ["Lean-to 12% ↶70° 88% ↷20°"]
  tab.press("ctrl+z")
  tab.press("ctrl+z")
  expect houses_built(tab) == 1
}

test "each of a free town's six cards has a key" {
  tab = open_free_town()
  tab.press("6")
  expect tab.texts(css(".roof-card[aria-pressed=true] b")) == ["Lean-to"]
}

test "Ctrl+Z undoes one roof even if it's held" {
  tab = open_town(roofs: 10)
  tab.key_down("ctrl")
  tab.key_down("z")
  for _ in 0..12 { tab.key_repeat("z") }
  expect houses_built(tab) == 19
}

fn screen_without_tooltip(tab: BrowserTab) -> List<Text> {
  tips = tab.texts(role(:tooltip))
  tab.screen().lines().map(text => "{text}").filter(text => not tips.has(text))
}

// This tries keys that have no shortcut too, so that it covers one that's added later.
test "no key changes any more for being held" {
  set_time_limit(120s)
  tab = open_town(roofs: 4)
  if each(false, true) { tab.key_down("ctrl") }
  for letter in "1234567890abcdefghijklmnopqrstuvwxyz".chars {
    key = "{letter}"
    tab.key_down(key)
    pressed = screen_without_tooltip(tab)
    tab.key_repeat(key)
    expect screen_without_tooltip(tab) == pressed
    tab.key_up(key)
  }
}

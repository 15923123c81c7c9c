// The dialog that explains the game.
import test_tabs { css }
import ../playing { houses_built, open_town }

with test_tabs

test "the town's keys do nothing while the help is open" {
  tab = open_town(roofs: 1)
  tab.press("?")
  tab.press("ctrl+z")
  tab.click("Back to the town")
  expect houses_built(tab) == 3 and tab.count(css("dialog")) == 0
}

test "the help says that rooms are judged in still air" {
  tab = open_town()
  tab.press("?")
  expect tab.has_text(css("dialog"), "Size and tilt are judged in still air.")
}

test "the help explains saplings, and lists their key" {
  tab = open_town()
  tab.press("?")
  expect tab.has_text(css("dialog"), "You earn a seed with your 10th roof")
  expect tab.has_text(css("dialog"), "One between two trees is worth 6.")
  tab.click("Keyboard shortcuts")
  expect tab.is_visible("Choose a seed")
}

test "the help explains the hammock" {
  tab = open_town()
  tab.press("?")
  expect tab.has_text(css("dialog"), "Each town has one hammock")
  expect tab.has_text(css("dialog"), "Whoever has it can stand any tilt")
}

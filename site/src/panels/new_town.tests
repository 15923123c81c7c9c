// The dialog for starting another town.
import test_tabs { css }
import ../playing { add_roof, houses_built, open_free_town, open_town }

with test_tabs

test "a new town needs a proper number, and canceling keeps the old one" {
  tab = open_town(roofs: 2)
  tab.click("New town")
  tab.type(css("dialog [inputmode]"), each("", "0", "100000", "oak"))
  tab.click("Plant it")
  tab.click("Cancel")
  expect houses_built(tab) == 5 and tab.is_visible("Town 7")
}

test "free building has every shape, and a dealt town can follow it" {
  tab = open_town(roofs: 2)
  tab.click("New town")
  tab.click("Freely, with 60 roofs of any shape")
  tab.type(css("dialog [inputmode]"), "41")
  tab.click("Plant it")
  add_roof(tab, 0, "Lean-to")
  expect tab.count(css(".roof-card")) == 6 and tab.is_visible("Town 41")
  tab.click("New town")
  tab.click("With three dealt roofs, for a score")
  tab.click("This one again")
  tab.click("Plant it")
  expect tab.count(css(".roof-card")) == 3 and houses_built(tab) == 1 and tab.is_visible("Town 41")
}

test "the dialog warns that the town will be replaced, but only once a move has been made" {
  has_moved = each(false, true)
  tab = open_free_town()
  if has_moved { add_roof(tab, 0, "Gable") }
  tab.click("New town")
  expect tab.has_text(css("dialog"), "It will replace the town") == has_moved
}

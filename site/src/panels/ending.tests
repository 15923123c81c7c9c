import test_tabs { css }
import ../playing { add_roof, houses_built, open_town, plant, plot, save_key, saved_roofs, totals }
import ../rules/plots { Plot }

with test_tabs

test "night falls after the last roof, and Undo brings the day back" {
  tab = open_town(roofs: 23)
  expect tab.texts(css("#roofs-left")) == ["1"] and tab.count(css(".night")) == 0
  add_roof(tab, 32, "Cottage")
  expect tab.is_focused(css("#ending")) and tab.is_visible("Night falls on a market town")
  expect tab.count(css(".house .portrait")) == 45 and tab.texts(css("#score")) == ["194"]
  expect tab.texts(css(".ending p")) == [
    "45 creatures have a home, for 194 points. Another 36 would have made it a treetop city.",
    "It leaves 2 seeds unplanted.",
    "Your best in town 7 is 194.",
  ]
  expect tab.count(css(".night")) == 1 and tab.count(css(".site, .roof-card")) == 0

  tab.click("Undo")
  expect tab.count(css(".night")) == 0 and tab.count(css(".roof-card")) == 3
}

test "a stray click on Try it again doesn't lose the finished town" {
  tab = open_town(roofs: 24)
  tab.click("Try it again")
  tab.reload()
  expect houses_built(tab) == 49
}

fn saved_bests(in_town_7: Int) -> Text { `{"by_town":` + "[[7,{in_town_7}],[8,999]]}" }

test "each town keeps its own best score" {
  tab = open_town(roofs: 23)
  (before, after) = each((150, 194), (300, 300))
  tab.store(:local, "square-houses.best", saved_bests(before))
  add_roof(tab, 32, "Cottage")
  expect tab.is_visible("Your best in town 7 is {after}.")
  tab.click("Try it again")
  expect tab.is_visible("It will replace the town that you have now.")
  tab.click("Plant it")
  expect houses_built(tab) == 1 and tab.is_visible("Town 7")
  expect tab.stored(:local, "square-houses.best") == saved_bests(after)
}

// This is just what the page wrote before there were saplings.
fn old_save() -> Text {
  `{"town":7,"mode":"dealt","moves":[` + saved_roofs(24) + "]}"
}

test "a finished town from before there were saplings keeps its score, and can't plant its seeds" {
  tab = open_town()
  best = each(194, 200)
  tab.store(:local, save_key, old_save())
  tab.store(:local, "square-houses.best", saved_bests(best))
  tab.reload()
  tab.press("s")
  expect tab.is_visible("Night falls on a market town") and tab.count(css(".site, .seeds")) == 0
  expect totals(tab) == ["194", "0"] and houses_built(tab) == 49
  expect tab.texts(css(".ending p")) == [
    "45 creatures have a home, for 194 points. Another 36 would have made it a treetop city.",
    "It leaves 2 seeds unplanted.",
    "Your best in town 7 is {best}.",
  ]

  tab.click("Another town")
  expect tab.is_visible("Plant a new town")
}

test "a sapling can spend the last roof, and sets the best score" {
  tab = open_town(roofs: 23)
  tab.press("s")
  tab.press_in(plot(:far_left), "enter")
  expect tab.is_focused(css("#ending")) and tab.count(css(".site")) == 0
  score = tab.texts(css("#score"))[0]
  expect tab.stored(:local, "square-houses.best") == `{"by_town":` + "[[7,{score}]]}"

  tab.click("Undo")
  expect tab.count(css(".night")) == 0 and tab.count(css(".plot")) == 4
}

test "the ending counts a seed that's left over" {
  tab = open_town(roofs: 23)
  plant(tab, :far_left)
  expect tab.has_text(css(".ending"), "45 creatures have a home, for 197 points.")
  expect tab.texts(css(".unused")) == ["It leaves 1 seed unplanted."]
}

test "the ending says nothing of seeds if they've all been planted" {
  tab = open_town(roofs: 22)
  for place in [Plot.far_left, Plot.far_right] { plant(tab, place) }
  expect tab.has_text(css(".ending"), "44 creatures have a home, for 198 points.")
  expect not tab.has_text(css(".ending"), "seed")
}

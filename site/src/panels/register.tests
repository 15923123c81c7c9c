// The creatures of town 7 come in this order, with these sizes and tolerances:
// Bruno 2,200 25°, Ada 900 55°, Miso 620 115°, Dot 240, Theo 1,400 45°, Imani 900 40°,
// Ursula 3,400 35°, Bjorn 3,600 15°, Honey 3,200 20°, Hugo 800 40°, Pickle 700 115°.
import test_tabs { css }
import ../playing { add_roof, open_saved, open_town, roof_on, room, sample_moves, totals }
import ../rules/diary { Diary }
import ../rules/game { Move }

with test_tabs

test "the line shows what each creature needs, and what it's worth" {
  tab = open_town()
  expect tab.texts(css(".line li")) == [
    "Ada 900 tiles up to 55° +5",
    "Miso 620 tiles up to 115° +3",
    "Dot 240 tiles any tilt +1",
    "Theo 1,400 tiles up to 45° +5",
    "Imani 900 tiles up to 40° +5",
    "Ursula 3,400 tiles up to 35° +8",
  ]
  expect totals(tab) == ["8", "16"]
}

// House 4 has 3,355 tiles at 10°. Both houses on its roof reach the second pool.
test "sunlight doubles the residents in it, and earns two roofs" {
  tab = open_town(roofs: 2)
  expect totals(tab) == ["32", "14"]
  add_roof(tab, 4, "Saltbox", is_flipped: true)
  expect totals(tab) == ["48", "15"]
  expect tab.count(css(".pool.reached")) == 1 and tab.count(css(".house.sunny")) == 2
  expect room(tab, 3) == "3,355 tiles at 80°, for Miso the cat"
  expect tab.texts(css(".census div")) == [
    "3 bears 24",
    "2 people 10",
    "2 cats 6",
    "0 beetles 0",
    "Sunlit rooms count twice 8",
    "Footbridges, 4 each 0",
    "Bridges between trees, 6 each 0",
  ]
}

test "the census agrees with the picture of a whole town" {
  tab = open_town(roofs: 24)
  drawn = [("bear", 8), ("person", 5), ("cat", 3), ("beetle", 1)].map(
    ((species, points)) => "{points * tab.count(css(".house .{species}"))}"
  )
  figures = tab.texts(css(".census dd"))
  expect figures[..4] == drawn and figures[5] == "{4 * tab.count(css(".footbridge"))}"
  expect tab.texts(css("#score")) == ["{figures.filter_map(text => text.to_int()).sum()}"]
}

test "bridges between trees have their own line, and their own look" {
  later = [Move.sapling(:near_left), roof_on(25, :cottage, is_flipped: true)]
  tab = open_saved(Diary { town: 7, moves: sample_moves(12) + later })
  expect tab.texts(css("#score")) == ["167"]
  expect tab.texts(css(".bridges, .crossings"))
    == ["Footbridges, 4 each 4", "Bridges between trees, 6 each 24"]
  expect tab.count(css(".footbridge")) == 5 and tab.count(css(".footbridge.crossing")) == 4
  expect tab.count(css(".pennants")) == 4
}

// The creatures of town 7 come in this order, with these sizes and tolerances:
// Bruno 2,200 25°, Ada 900 55°, Miso 620 115°, Dot 240, Theo 1,400 45°, Imani 900 40°,
// Ursula 3,400 35°, Bjorn 3,600 15°, Honey 3,200 20°, Hugo 800 40°, Pickle 700 115°.
import test_tabs { BrowserTab, css }
import ../playing {
  add_roof, choose, line, open_free_town, open_saved, open_town, roof_on, room, sample,
  sample_moves, site, totals,
}
import ../rules/diary { Diary }
import ../rules/game { Move }

with test_tabs

test "the line shows what each creature needs, and what it's worth" {
  tab = open_town()
  expect tab.texts(css(".line li")) == [
    "Ada 900 tiles up to 55° +5",
    "Miso 620 tiles up to 115° +3",
    "Dot 240 tiles any tilt +1",
    "Theo 1,400 tiles up to 45° +5",
    "Imani 900 tiles up to 40° +5",
    "Ursula 3,400 tiles up to 35° +8",
  ]
  expect totals(tab) == ["8", "16"]
}

// Theo is larger than Ada, but the second room is too steep for him.
test "the forecast names who would move in, and then they do" {
  tab = open_town()
  choose(tab, "Barn")
  tab.focus(site(0))
  expect tab.texts(css(".advice h2")) == ["10,000 tiles = 6,710 + 3,290"]
  expect tab.is_visible("6,710 tiles at 35°, for Ursula the bear")
  expect tab.is_visible("3,290 tiles at 55°, for Ada")
  expect tab.texts(css(".moving b")) == ["Ada", "Ursula"]
  expect tab.texts(css(".gain")) == ["+13"] and tab.texts(css("#score")) == ["8"]

  tab.press("enter")
  tab.press("escape")
  expect tab.is_visible("Ursula the bear and Ada moved in.")
  expect totals(tab) == ["21", "15"]
  expect line(tab) == ["Miso", "Dot", "Theo", "Imani", "Bjorn", "Honey"]
  expect tab.attribute(css(".house:nth-child(2)"), "data-home") == "bear"
  expect tab.attribute(css(".house:nth-child(3)"), "data-home") == "person"
}

// House 4 has 3,355 tiles at 10°. Both houses on its roof reach the second pool.
test "sunlight doubles the residents in it, and earns two roofs" {
  tab = open_town(roofs: 2)
  expect totals(tab) == ["32", "14"]
  choose(tab, "Saltbox", is_flipped: true)
  tab.focus(site(4))
  expect tab.is_visible("2,516 tiles at 40°, for Theo, in the sun")
  expect tab.is_visible("839 tiles at 50°, for Pickle the cat, in the sun")
  expect tab.texts(css(".extras")) == ["The sunlight earns 2 more roofs."]
  tab.press("enter")
  expect totals(tab) == ["48", "15"]
  expect tab.count(css(".pool.reached")) == 1 and tab.count(css(".house.sunny")) == 2
  expect room(tab, 3) == "3,355 tiles at 80°, for Miso the cat"
  expect tab.texts(css(".census div")) == [
    "3 bears 24",
    "2 people 10",
    "2 cats 6",
    "0 beetles 0",
    "Sunlit rooms count twice 8",
    "Footbridges, 4 each 0",
    "Bridges between trees, 6 each 0",
  ]
}

test "the census agrees with the picture of a whole town" {
  tab = open_town(roofs: 24)
  drawn = [("bear", 8), ("person", 5), ("cat", 3), ("beetle", 1)].map(
    ((species, points)) => "{points * tab.count(css(".house .{species}"))}"
  )
  figures = tab.texts(css(".census dd"))
  expect figures[..4] == drawn and figures[5] == "{4 * tab.count(css(".footbridge"))}"
  expect tab.texts(css("#score")) == ["{figures.filter_map(text => text.to_int()).sum()}"]
}

test "a roof that's refused says why, and costs nothing" {
  tab = open_town(roofs: 6)
  before = tab.texts(css(".totals dd, .roof-card b, .line b"))
  add_roof(tab, 12, "Saltbox")
  tab.press("enter")
  expect tab.has_text(css(".advice"), "under 60 tiles") and tab.count(css(".clash")) == 1
  expect tab.name_of(site(12)).ends_with("blocked")
  expect tab.texts(css(".totals dd, .roof-card b, .line b")) == before
}

test "the forecast warns who would give up, and then they do" {
  tab = open_town(roofs: 20)
  first = line(tab)[0]
  tab.focus(site(24))
  expect tab.texts(css(".leaving b")) == [first] and tab.is_visible("{first} gives up waiting.")
  tab.press("enter")
  tab.press("escape")
  expect not line(tab).has(first)
  expect tab.has_text(css(".advice"), "{first} gave up waiting.")
}

test "all through a game, each roof brings the points, roofs and bridges that were forecast" {
  set_time_limit(120s)
  tab = open_town()
  tab.click("Wind")
  for (house, shape, is_flipped) in sample {
    choose(tab, shape.label, is_flipped: is_flipped)
    tab.focus(site(house))
    extras = tab.texts(css(".extras")).join("")
    points = figure(tab, "#score") + figure(tab, ".gain")
    roofs = figure(tab, "#roofs-left") + (if extras.contains("earns 2 more") { 1 } else { -1 })
    bridges = figure(tab, ".bridges dd") / 4
      + (if extras.contains("sprouts 1 footbridge") { 1 } else { 0 })
      - (if extras.contains("place of 1 footbridge") { 1 } else { 0 })

    tab.press("enter")
    expect (figure(tab, "#score"), figure(tab, "#roofs-left")) == (points, roofs)
    tab.press("escape")
    expect tab.count(css(".footbridge")) == bridges
  }
}

fn figure(tab: BrowserTab, selector: Str) -> Int {
  tab.texts(css(selector))[0].to_int() else panic("{selector} doesn't show a number")
}

test "a roof that would collide marks the house that's in its way, and isn't drawn as built" {
  tab = open_town(roofs: 20)
  tab.press_in(site(11), "enter")
  expect tab.has_text(css(".advice"), "would run into another house")
  expect tab.count(css(".struck")) == 1 and tab.count(css(".house")) == 41
}

test "a roof that takes one footbridge's place and sprouts another tells of both" {
  tab = open_free_town()
  add_roof(tab, 0, "Cottage", is_flipped: true)
  add_roof(tab, 2, "Lean-to")
  for house in [4, 5] { add_roof(tab, house, "Gable", is_flipped: true) }
  choose(tab, "Gable")
  tab.focus(site(7))
  expect tab.has_text(
    css(".extras"),
    "It sprouts 1 footbridge. It takes the place of 1 footbridge.",
  )
  expect tab.texts(css(".gain")) == ["+0"] and tab.texts(css("#score")) == ["26"]
  tab.press("enter")
  expect tab.texts(css("#score")) == ["26"] and tab.count(css(".footbridge")) == 1
}

test "bridges between trees have their own line, and their own look" {
  later = [Move.sapling(:near_left), roof_on(25, :cottage, is_flipped: true)]
  tab = open_saved(Diary { town: 7, moves: sample_moves(12) + later })
  expect tab.texts(css("#score")) == ["167"]
  expect tab.texts(css(".bridges, .crossings"))
    == ["Footbridges, 4 each 4", "Bridges between trees, 6 each 24"]
  expect tab.count(css(".footbridge")) == 5 and tab.count(css(".footbridge.crossing")) == 4
  expect tab.count(css(".pennants")) == 4
}

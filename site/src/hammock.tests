// The hammock, as it's given on the page.
import test_tabs { BrowserTab, css, open_tab, wait }
import ./playing {
  add_roof, choose, give_hammock, houses_built, line, open_free_town, open_saved, open_town,
  roof_on, room, sample, sample_moves, save_key, saved_roofs, seeds, site, totals,
}
import ./rules/diary { Diary }
import ./rules/game { Move }

with test_tabs

fn row(tab: BrowserTab, place: Int) -> Text { tab.texts(css(".line li"))[place] }
fn offered(tab: BrowserTab) -> List<Text> { tab.texts(css(".line li:has(button) b")) }
fn holders(tab: BrowserTab) -> List<Text> { tab.texts(css(".line li:has(.given) b")) }
fn chosen(tab: BrowserTab) -> List<Text> { tab.texts(css(".hand [aria-pressed=true] b")) }

fn add_sample_roof(tab: BrowserTab, turn: Int) {
  (house, shape, is_flipped) = sample[turn - 1]
  add_roof(tab, house, shape.label, is_flipped: is_flipped)
}

test "the hammock is given by keyboard alone, and wins Theo a room that was too steep" {
  set_time_limit(120s)
  tab = open_town()
  expect line(tab) == ["Ada", "Miso", "Dot", "Theo", "Imani", "Ursula"]
  expect offered(tab) == ["Ada", "Miso", "Theo", "Imani", "Ursula"] and holders(tab).is_empty()
  tab.press("3")
  for _ in 0..25 {
    if not tab.is_focused("Give Theo the hammock") { tab.press("tab") }
  }

  tab.press(each("enter", "space"))
  expect row(tab, 3) == "Theo 1,400 tiles any tilt +5" and holders(tab) == ["Theo"]
  expect offered(tab).is_empty() and tab.is_focused(css(".line ol"))
  expect totals(tab) == ["8", "16"] and chosen(tab) == ["Barn"]
  tab.press("escape")
  expect tab.is_visible("Pick a roof, and put it on the house")

  tab.press_in(site(0), "enter")
  tab.press("escape")
  expect room(tab, 2) == "3,290 tiles at 55°, for Theo, in a hammock" and totals(tab)[0] == "21"
  expect line(tab) == ["Ada", "Miso", "Dot", "Imani", "Bjorn", "Honey"] and offered(tab).is_empty()
}

fn expect_honey_housed(tab: BrowserTab) {
  expect room(tab, 3) == "3,355 tiles at 80°, for Honey the bear, in a hammock"
  expect room(tab, 4) == "3,355 tiles at 10°, for Theo" and totals(tab)[0] == "34"
}

test "forecasts, reloads and other tabs allow for the hammock, and Undo takes it back by itself" {
  set_time_limit(120s)
  tab = open_town(roofs: 1)
  other = open_tab("/")
  choose(tab, "Gable")
  tab.focus(site(1))
  expect tab.texts(css(".gain")) == ["+11"] and tab.texts(css(".moving b")) == ["Miso", "Honey"]
  give_hammock(tab, "Honey")
  expect tab.texts(css(".gain")) == ["+13"] and tab.texts(css(".moving b")) == ["Theo", "Honey"]
  expect holders(other) == ["Honey"] and offered(other).is_empty()

  tab.press_in(site(1), "enter")
  tab.press("escape")
  expect_honey_housed(tab)
  expect_honey_housed(other)
  tab.reload()
  expect_honey_housed(tab)

  tab.click("Undo")
  expect row(tab, 5) == "Honey 3,200 tiles any tilt +8" and offered(tab).is_empty()
  tab.click("Undo")
  expect row(tab, 5) == "Honey 3,200 tiles up to 20° +8" and holders(tab).is_empty()
  expect offered(tab) == ["Miso", "Theo", "Imani", "Bjorn", "Honey"] and houses_built(tab) == 3
  expect offered(other) == offered(tab)
}

test "a label tells of the hammock ahead of the sun" {
  tab = open_town(roofs: 2)
  give_hammock(tab, "Theo")
  add_sample_roof(tab, 3)
  expect room(tab, 5) == "2,516 tiles at 40°, for Theo, in a hammock, in the sun"
}

test "whoever has the hammock still needs as many tiles" {
  tab = open_town(roofs: 1)
  give_hammock(tab, "Bjorn")
  expect tab.is_visible("Bjorn the bear has the hammock, and can stand any tilt.")
  add_roof(tab, 1, "Gable")
  expect tab.is_visible("Miso the cat and Honey the bear moved in.") and totals(tab)[0] == "32"
  expect tab.texts(css(".line li:has(.given)")) == ["Bjorn 3,600 tiles any tilt +8"]
}

test "the gift isn't a roof, and doesn't count toward the tenth" {
  tab = open_town(roofs: 7)
  give_hammock(tab, "Emmy")
  add_sample_roof(tab, 8)
  expect room(tab, 15) == "2,962 tiles at 100°, for Emmy, in a hammock" and totals(tab)[0] == "97"
  add_sample_roof(tab, 9)
  expect seeds(tab)[0] == "0 seeds" and totals(tab)[1] == "13"
  add_sample_roof(tab, 10)
  expect seeds(tab)[0] == "1 seed" and totals(tab)[0] == "110"
}

test "the hammock goes with someone who gives up" {
  tab = open_town(roofs: 12)
  give_hammock(tab, "Bjorn")
  add_roof(tab, 23, "Cottage")
  expect tab.has_text(css(".advice"), "Bjorn gave up waiting.") and totals(tab)[0] == "131"
  expect line(tab) == ["Orson", "Emmy", "Kenji", "Omar", "Priya", "Lars"]
  expect offered(tab).is_empty() and holders(tab).is_empty()
  tab.click("Undo")
  expect row(tab, 0) == "Bjorn 3,600 tiles any tilt +8"
}

test "a free town has a hammock too, which a finger can give" {
  set_time_limit(120s)
  tab = open_saved(Diary { town: 7, mode: :free }, has_touch: true)
  (width, height) = each((390, 760), (844, 390), (1280, 800))
  tab.resize(width, height)
  wait(1s)
  (buttons, words) =
    (tab.bounding_boxes(css(".line button")), tab.bounding_boxes(css(".line b, .line span")))
  expect buttons.size == 5 and not tab.overflows_horizontally(css("html"))
  for button in buttons {
    expect button.width >= 32.0 and button.height >= 32.0
    expect not words.any(word => word.overlaps(button))
  }

  tab.tap("Give Ursula the hammock")
  add_roof(tab, 0, "Gable")
  expect room(tab, 1) == "5,000 tiles at 45°, for Ursula the bear, in a hammock"
  expect room(tab, 2) == "5,000 tiles at 45°, for Theo"
  expect totals(tab) == ["21", "59"] and seeds(tab)[0] == "4 seeds"
}

test "a save from before the hammock opens as it did, with the hammock not yet given" {
  tab = open_town()
  opening = `{"stet_version":2,"town":7,"mode":"dealt","moves":[`
  tab.store(:local, save_key, opening + saved_roofs(12) + `,"near_left"]}`)
  tab.reload()
  expect totals(tab) == ["139", "9"] and offered(tab).size == 6

  tab.store(:local, save_key, opening + saved_roofs(24) + "]}")
  tab.reload()
  expect totals(tab)[0] == "194" and tab.count(css(".night")) == 1 and offered(tab).is_empty()
}

test "a saved gift that the rules refuse cuts the save short" {
  (ada, dot, theo) = (Move.hammock(0), Move.hammock(2), Move.hammock(3))
  tab = open_saved(Diary { town: 7, moves: [dot, roof_on(0, :barn)] })
  expect houses_built(tab) == 1 and offered(tab).size == 5 and holders(tab).is_empty()

  twice = open_saved(Diary { town: 7, moves: [theo, ada, roof_on(0, :barn)] })
  expect houses_built(twice) == 1 and holders(twice) == ["Theo"]
  expect row(twice, 0) == "Ada 900 tiles up to 55° +5"

  late = open_saved(Diary { town: 7, moves: sample_moves(24) + [ada] })
  expect totals(late)[0] == "194" and holders(late).is_empty()
}

test "someone for whom an empty room was only too steep moves in at once" {
  tab = open_town(roofs: 10)
  (before, waiting) = (totals(tab), line(tab))
  expect room(tab, 17) == "1,481 tiles at 145°, empty for now" and before == ["108", "12"]
  tab.press_in("Give Hypatia the hammock", "enter")
  expect room(tab, 17) == "1,481 tiles at 145°, for Hypatia, in a hammock"
  expect tab.is_visible("Hypatia has the hammock, and moved into an empty room.")
  expect line(tab)[..5] == waiting.filter(name => name != "Hypatia") and line(tab).size == 6

  // As the line fills up, a beetle finds the other empty room.
  expect room(tab, 20).ends_with("the beetle") and line(tab)[5] == "Milo"
  expect totals(tab) == ["{108 + 5 + 1}", "12"] and tab.is_focused(css(".line ol"))
  tab.press("ctrl+z")
  expect (totals(tab), line(tab)) == (before, waiting)
}

test "the chosen card or seed stays chosen through the gift, and through its Undo" {
  tab = open_town(roofs: 12)
  (key, choice) = each(("3", "Gable"), ("s", "1 seed"))
  for pressed in ["f", key] { tab.press(pressed) }
  hand = tab.texts(css(".hand button"))
  for button in ["Give Emmy the hammock", "Undo"] {
    tab.click(button)
    expect chosen(tab) == [choice] and tab.texts(css(".hand button")) == hand
  }
}

test "Grow never gives the hammock, and goes on when it's given" {
  tab = open_free_town()
  tab.click("Grow")
  wait(500ms)
  expect houses_built(tab) == 5 and offered(tab).has("Bjorn")
  give_hammock(tab, "Bjorn")
  wait(700ms)
  expect houses_built(tab) == 9 and offered(tab).is_empty()
}

test "the focus stays in the line when another tab gives the hammock" {
  tab = open_town()
  tab.focus("Give Ada the hammock")
  give_hammock(open_tab("/"), "Theo")
  expect holders(tab) == ["Theo"] and tab.is_focused(css(".line ol"))
}

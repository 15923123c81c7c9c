import json
import test_tabs { BrowserTab, css, open_tab, wait }
import ./playing {
  add_roof, choose, hand, houses_built, open_free_town, open_town, plant, sample_moves, save_key,
  site,
}

with test_tabs

test "a town is still there after a reload" {
  tab = open_town()
  add_roof(tab, 0, "Barn", is_flipped: true)
  tab.reload()
  expect tab.name_of(site(1)) == "Roof house 2, 6,710 tiles at 35°"
  expect hand(tab) == ["Saltbox", "Gable", "Lean-to"]
}

test "Undo puts the last roof back in the hand, as it was held" {
  tab = open_town(roofs: 3)
  tab.click("Undo")
  expect houses_built(tab) == 5
  expect tab.texts(css(".roof-card[aria-pressed=true]")) == ["Saltbox 25% ↶60° 75% ↷30°"]
  tab.focus(site(4))
  tab.click("Undo")
  tab.click("Undo")
  tab.reload()
  expect tab.count(css(".house")) == 1 and tab.is_disabled("Undo")
}

test "a second tab follows the first, even while it's aiming at a house that goes" {
  first = open_town(roofs: 2)
  second = open_tab("/")
  second.focus(site(4))
  first.click("Undo")
  expect second.count(css(".house")) == 3
  add_roof(second, 2, "Gable")
  expect houses_built(first) == 5 and first.count(site(2)) == 0
}

// A tab that's frozen, or is in the back/forward cache, isn't told of what other tabs save.
fn miss_a_save(tab: BrowserTab, roofs: Int) {
  newer = Diary { town: 7, moves: sample_moves(roofs) }
  tab.store(:local, save_key, json.encode(newer), is_heard: false)
}

test "Undo in a tab that has slept doesn't erase the roofs that another has built" {
  tab = open_town(roofs: 2)
  miss_a_save(tab, 20)
  tab.click("Undo")
  tab.reload()
  expect houses_built(tab) == 41
}

test "whatever is done in a tab that has slept, it catches up and replaces nothing" {
  (seen, missed) = each((2, 5), (5, 2))
  tab = open_free_town(moves: sample_moves(seen))
  miss_a_save(tab, missed)
  newer = tab.stored(:local, save_key)
  match each("build", "sapling", "hammock", "undo", "grow", "plant") {
    "build" => tab.press_in(site(3), "enter")
    "sapling" => plant(tab, :far_left)
    "hammock" => tab.click(css("li:nth-child(2) button"))
    "undo" => tab.click("Undo")
    "grow" => tab.click("Grow")
    else => for button in ["New town", "Plant it"] { tab.click(button) }
  }

  wait(1s)
  expect tab.stored(:local, save_key) == newer
  expect houses_built(tab) == 1 + 2 * missed
}

test "a save with a move that's not allowed is kept up to that move" {
  tab = open_town()
  barn = `{"site":0,"roof":{"shape":"barn"}}`
  tab.store(:local, save_key, `{"town":7,"moves":[` + "{barn},{barn}" + "]}")
  tab.reload()
  add_roof(tab, 1, "Gable")
  tab.reload()
  expect houses_built(tab) == 5
}

test "a save that can't be read gives a fresh town" {
  tab = open_town()
  tab.store(:local, save_key, each("nonsense", `{"town":0}`))
  tab.reload()
  expect houses_built(tab) == 1

  // It can then be played and saved.
  tab.press_in(site(0), "enter")
  tab.reload()
  expect houses_built(tab) == 3
}

test "the game goes on when the storage is full" {
  tab = open_town()
  tab.set_storage_full(true)
  add_roof(tab, 0, "Barn")
  add_roof(tab, 1, "Gable")
  tab.click("Undo")
  expect houses_built(tab) == 3
}

test "the roofs that were built while the storage was full are saved once it has room" {
  tab = open_town()
  tab.set_storage_full(true)
  add_roof(tab, 0, "Barn")
  tab.set_storage_full(false)
  add_roof(tab, 1, "Gable")
  tab.reload()
  expect houses_built(tab) == 5
}

test "a town that's left to grow takes the chosen roof, until it's paused or undone" {
  tab = open_free_town()
  choose(tab, "Saltbox")
  tab.click("Grow")
  wait(500ms)
  (button, houses) = each(("Grow", 5), ("Undo", 3))
  expect tab.name_of(site(3)) == "Roof house 4, 5,625 tiles at 60°"
  tab.click(button)
  wait(1s)
  expect houses_built(tab) == houses
}

test "a free town grows to its last roof, and sets no best score" {
  set_time_limit(120s)
  tab = open_free_town()
  tab.click("Wind")
  tab.click("Grow")
  wait(25s)
  expect houses_built(tab) == 121 and tab.is_visible("Night falls on your town")
  expect tab.stored(:local, "square-houses.best") is none
}

test "a first visit opens today's town" {
  tab = open_tab("/")
  tab.click("New town")
  tab.click("Today’s town")
  today = town_of_the_day(time.date(Clock.now()))
  expect tab.value(css("dialog [inputmode]")) == "{today}"
  tab.click("Cancel")
  expect tab.is_visible("Town {today}")
}

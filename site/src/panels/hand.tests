import random
import test_tabs { BrowserTab, css, open_tab }
import ../playing { houses_built, open_town, save_key, site }
import ../rules/deal { Deal }

with test_tabs

fn hand(tab: BrowserTab) -> List<Text> { tab.texts(css(".roof-card b")) }

fn is_chosen(tab: BrowserTab, place: Int) -> Bool {
  tab.attribute(css(".roof-card:nth-child({place + 1})"), "aria-pressed") == "true"
}

test "of two equal cards, the one that was chosen is spent, and Undo puts it back" {
  tab = open_town(roofs: 4)
  expect hand(tab) == ["Lean-to", "Catslide", "Lean-to"]
  tab.press("3")
  tab.press_in(site(3), "enter")
  expect hand(tab) == ["Lean-to", "Catslide", "Catslide"]
  tab.reload()
  expect hand(tab) == ["Lean-to", "Catslide", "Catslide"]
  tab.click("Undo")
  expect hand(tab) == ["Lean-to", "Catslide", "Lean-to"] and is_chosen(tab, 2)
}

// This is just what the page wrote before its saves said which card was played.
const save_without_cards = `{"town":7,"mode":"dealt","moves":[`
  + `{"site":0,"roof":{"shape":"barn","is_flipped":false}},`
  + `{"site":1,"roof":{"shape":"gable","is_flipped":false}},`
  + `{"site":4,"roof":{"shape":"saltbox","is_flipped":true}},`
  + `{"site":2,"roof":{"shape":"cottage","is_flipped":true}},`
  + `{"site":3,"roof":{"shape":"lean_to","is_flipped":false}}]}`

test "a save that names no cards spends the first equal one" {
  tab = open_town()
  tab.store(:local, save_key, save_without_cards)
  tab.reload()
  expect houses_built(tab) == 11 and hand(tab) == ["Catslide", "Catslide", "Lean-to"]
  tab.click("Undo")
  expect hand(tab) == ["Lean-to", "Catslide", "Lean-to"] and is_chosen(tab, 0)
}

test "all through a game, the chosen card alone is replaced, in each tab and after Undo or a reload" {
  set_time_limit(120s)
  town = each(3, 7, 500)
  tab = open_town()
  tab.store(:local, save_key, "\{\"town\":{town}}")
  for button in ["Sound", "Wind"] { tab.click(button) }
  other = open_tab("/")
  deck = Deal(town).deck.map(shape => "{shape.label}")
  var rng = random.new(town), held: List<Text> = copy deck[..3], ties = 0
  for turn in 0..10 {
    twin = [2, 1].first_where(later => held[..later].has(held[later]))
    if twin is not none { ties += 1 }
    place = twin else rng.below(3)
    tab.press("{place + 1}")
    house = List
        .filled_by(1 + 2 * turn, i => i)
        .first_where(i => tab.count(css("#site-{i}:not(.blocked)")) == 1)
      else panic("the card fits nowhere")
    tab.press_in(site(house), "enter")
    tab.click("Undo")
    expect hand(tab) == held and hand(other) == held and is_chosen(tab, place)

    tab.press_in(site(house), "enter")
    held[place] = deck[3 + turn]
    expect hand(tab) == held and hand(other) == held
    tab.reload()
    expect hand(tab) == held
  }

  expect ties > 0
}

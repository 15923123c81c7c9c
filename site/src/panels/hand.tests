import test_tabs { BrowserTab, css }
import ../playing { houses_built, open_town, save_key, site }

with test_tabs

fn hand(tab: BrowserTab) -> List<Text> { tab.texts(css(".roof-card b")) }

fn is_chosen(tab: BrowserTab, place: Int) -> Bool {
  tab.attribute(css(".roof-card:nth-child({place + 1})"), "aria-pressed") == "true"
}

test "of two equal cards, the one that was chosen is spent, and Undo puts it back" {
  tab = open_town(roofs: 4)
  expect hand(tab) == ["Lean-to", "Catslide", "Lean-to"]
  tab.press("3")
  tab.press_in(site(3), "enter")
  expect hand(tab) == ["Lean-to", "Catslide", "Catslide"]
  tab.reload()
  expect hand(tab) == ["Lean-to", "Catslide", "Catslide"]
  tab.click("Undo")
  expect hand(tab) == ["Lean-to", "Catslide", "Lean-to"] and is_chosen(tab, 2)
}

// This is just what the page wrote before its saves said which card was played.
const save_without_cards = `{"town":7,"mode":"dealt","moves":[`
  + `{"site":0,"roof":{"shape":"barn","is_flipped":false}},`
  + `{"site":1,"roof":{"shape":"gable","is_flipped":false}},`
  + `{"site":4,"roof":{"shape":"saltbox","is_flipped":true}},`
  + `{"site":2,"roof":{"shape":"cottage","is_flipped":true}},`
  + `{"site":3,"roof":{"shape":"lean_to","is_flipped":false}}]}`

test "a save that names no cards spends the first equal one" {
  tab = open_town()
  tab.store(:local, save_key, save_without_cards)
  tab.reload()
  expect houses_built(tab) == 11 and hand(tab) == ["Catslide", "Catslide", "Lean-to"]
  tab.click("Undo")
  expect hand(tab) == ["Lean-to", "Catslide", "Lean-to"] and is_chosen(tab, 0)
}

import random
import test_tabs { BrowserTab, css, open_tab, wait }
import ../playing {
  choose, hand, houses_built, lies_inside, open_free_town, open_saved, open_town, save_key, screens,
  site, window_of,
}
import ../rules/deal { Deal }
import ../rules/diary { Diary }

with test_tabs

fn is_chosen(tab: BrowserTab, place: Int) -> Bool {
  tab.attribute(css(".roof-card:nth-child({place + 1})"), "aria-pressed") == "true"
}

test "a card gives each slope's share and turn, and flipping swaps them" {
  tab = open_town()
  choose(tab, "Barn")
  slopes = css(".roof-card[aria-pressed=true] .slopes > span")
  expect tab.texts(slopes) == ["67% ↶35°", "33% ↷55°"]
  tab.click(each("Flip", css(".roof-card[aria-pressed=true]")))
  expect tab.texts(slopes) == ["33% ↶55°", "67% ↷35°"]
}

test "of two equal cards, the one that was chosen is spent, and Undo puts it back" {
  tab = open_town(roofs: 4)
  expect hand(tab) == ["Lean-to", "Catslide", "Lean-to"]
  tab.press("3")
  tab.press_in(site(3), "enter")
  expect hand(tab) == ["Lean-to", "Catslide", "Catslide"]
  tab.reload()
  expect hand(tab) == ["Lean-to", "Catslide", "Catslide"]
  tab.click("Undo")
  expect hand(tab) == ["Lean-to", "Catslide", "Lean-to"] and is_chosen(tab, 2)
}

// This is just what the page wrote before its saves said which card was played.
const save_without_cards = `{"town":7,"mode":"dealt","moves":[`
  + `{"site":0,"roof":{"shape":"barn","is_flipped":false}},`
  + `{"site":1,"roof":{"shape":"gable","is_flipped":false}},`
  + `{"site":4,"roof":{"shape":"saltbox","is_flipped":true}},`
  + `{"site":2,"roof":{"shape":"cottage","is_flipped":true}},`
  + `{"site":3,"roof":{"shape":"lean_to","is_flipped":false}}]}`

test "a save that names no cards spends the first equal one" {
  tab = open_town()
  tab.store(:local, save_key, save_without_cards)
  tab.reload()
  expect houses_built(tab) == 11 and hand(tab) == ["Catslide", "Catslide", "Lean-to"]
  tab.click("Undo")
  expect hand(tab) == ["Lean-to", "Catslide", "Lean-to"] and is_chosen(tab, 0)
}

test "all through a game, the chosen card alone is replaced, in each tab and after Undo or a reload" {
  set_time_limit(120s)
  town = each(3, 7, 500)
  tab = open_town()
  tab.store(:local, save_key, "\{\"town\":{town}}")
  for button in ["Sound", "Wind"] { tab.click(button) }
  other = open_tab("/")
  deck = Deal(town).deck.map(shape => "{shape.label}")
  var rng = random.new(town), held: List<Text> = copy deck[..3], ties = 0
  for turn in 0..10 {
    twin = [2, 1].first_where(later => held[..later].has(held[later]))
    if twin is not none { ties += 1 }
    place = twin else rng.below(3)
    tab.press("{place + 1}")
    house = List
        .filled_by(1 + 2 * turn, i => i)
        .first_where(i => tab.count(css("#site-{i}:not(.blocked)")) == 1)
      else panic("the card fits nowhere")
    tab.press_in(site(house), "enter")
    tab.click("Undo")
    expect hand(tab) == held and hand(other) == held and is_chosen(tab, place)

    tab.press_in(site(house), "enter")
    held[place] = deck[3 + turn]
    expect hand(tab) == held and hand(other) == held
    tab.reload()
    expect hand(tab) == held
  }

  expect ties > 0
}

// Each card has a name, and a column with a share and a turn for each slope.
fn expect_readable_cards(tab: BrowserTab, width: Int, height: Int) {
  buttons = tab.bounding_boxes(css(".hand button"))
  for i, button in buttons {
    expect lies_inside(button, window_of(width, height))
    expect not buttons[..i].any(other => other.overlaps(button))
  }

  for card, words in tab.bounding_boxes(css(".roof-card b, .slopes > span")).chunks(3) {
    [name, left, right] = words else panic("a card has three parts")
    expect words.all(box => lies_inside(box, buttons[card]))
    expect name.y + name.height <= left.y + 0.5 and left.x + left.width + 2.0 <= right.x
  }

  expect not tab.overflows_horizontally(css("html, .hand button, .hand b, .slopes > span"))
}

test "a free town's six cards can be read and tapped on a small screen" {
  set_time_limit(120s)
  (width, height) = each((568, 320), (667, 375), (800, 600), (320, 568))
  tab = open_saved(Diary { town: 7, mode: :free }, has_touch: true)
  tab.set_frame_rate(4)
  tab.resize(width, height)
  for is_flipped in [false, true] {
    wait(500ms)
    expect_readable_cards(tab, width, height)
    expect tab.texts(css(".roof-card"))[5]
      == if is_flipped { "Lean-to 12% ↶70° 88% ↷20°" } else { "Lean-to 88% ↶20° 12% ↷70°" }
    tab.tap("Flip")
  }

  for place in reverse 0..6 {
    tab.tap(css(".roof-card:nth-child({place + 1})"))
    expect is_chosen(tab, place)
  }

  for button in [css(".seeds"), "Grow"] {
    tab.tap(button)
    expect tab.attribute(button, "aria-pressed") == "true"
  }
}

test "on any screen, each card's words are inside it and clear of each other" {
  set_time_limit(120s)
  tab = open_saved(Diary { town: 7, mode: each(:dealt, :free) }, has_touch: each(false, true))
  tab.set_frame_rate(4)
  wait(500ms)
  for (width, height) in screens(100) {
    tab.resize(width, height)
    expect_readable_cards(tab, width, height)
  }
}

// A flat card has its picture beside its name, and a tall one has it above.
fn layout_of(tab: BrowserTab) -> Text {
  cards = tab.bounding_boxes(css(".roof-card"))
  if cards.all(card => card.y < cards[0].y + cards[0].height) { return "one row" }
  picture = tab.bounding_box(css(".roof-card:first-child svg"))
  name = tab.bounding_box(css(".roof-card:first-child b"))
  if picture.x + picture.width <= name.x + 0.5 { "two flat rows" } else { "two tall rows" }
}

test "each screen gets the layout that the table in hand.css gives it" {
  set_time_limit(120s)
  is_free = each(false, true)
  tab = if is_free { open_free_town() } else { open_town() }
  tab.set_frame_rate(4)
  wait(500ms)
  screens_by_layout: List<(Str, List<(Int, Int)>)> = [
    ("one row", [(1021, 521), (1020, 520), (800, 520), (900, 900), (591, 591)]),
    ("two flat rows", [(1020, 521), (901, 901), (900, 899), (799, 520), (590, 660), (370, 660)]),
    ("two tall rows", [(590, 661), (371, 661), (370, 661)]),
  ]

  for (layout, sizes) in screens_by_layout {
    for (width, height) in sizes {
      tab.resize(width, height)
      expect layout_of(tab) == if is_free { layout } else { "one row" }
      card = tab.bounding_box(css(".roof-card:nth-child(3)"))
      expect (tab.bounding_box(css(".seeds")).x < card.x) == (width <= 370)
    }
  }
}

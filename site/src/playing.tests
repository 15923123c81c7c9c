// Steps and readings that the page's tests share. Every test counts houses from 0, as the rules and
// the saves do, so `site(1)` is the one that the page labels "Roof house 2".
import json
import random
import test_tabs { BoundingBox, BrowserTab, css, open_blank_tab, wait }
import ./rules/deal { Deal }
import ./rules/diary { Diary }
import ./rules/game { Move, Roofing }
import ./rules/plots { Plot }
import ./rules/roofs { Roof, Shape }
import ./rules/tree { Tree }

pub const save_key = "square-houses.town"

// A whole game of town 7, which reaches every pool and has two footbridges.
pub const sample: List<(Int, Shape, Bool)> = [
  (0, :barn, false),
  (1, :gable, false),
  (4, :saltbox, true),
  (2, :cottage, true),
  (8, :catslide, false),
  (9, :catslide, true),
  (5, :saltbox, true),
  (3, :lean_to, false),
  (15, :gable, false),
  (7, :lean_to, false),
  (18, :lean_to, true),
  (19, :barn, false),
  (23, :cottage, false),
  (13, :catslide, false),
  (6, :barn, false),
  (21, :cottage, true),
  (30, :saltbox, false),
  (26, :gable, false),
  (17, :cottage, false),
  (27, :barn, false),
  (25, :lean_to, true),
  (29, :catslide, true),
  (39, :saltbox, false),
  (32, :cottage, false),
]

pub fn roof_on(house: Int, shape: Shape, is_flipped: Bool = false) -> Move {
  :roof(Roofing { site: house, roof: Roof { shape, is_flipped } })
}

pub fn sample_moves(roofs: Int) -> List<Move> {
  sample[..roofs].map(((house, shape, is_flipped)) => roof_on(house, shape, is_flipped: is_flipped))
}

// Each Lean-to goes on the newest larger house.
pub fn tower(flips: [Bool]) -> Diary {
  moves =
    List.filled_by(flips.size, i => roof_on(max(0, 2 * i - 1), :lean_to, is_flipped: flips[i]))
  Diary { town: 7, mode: :free, moves }
}

pub fn straight_tower(roofs: Int) -> Diary { tower(List.filled_by(roofs, i => i % 4 is 1 | 2)) }

// This many of the sample's roofs, as the page has written them in its saves.
pub fn saved_roofs(roofs: Int) -> Text {
  deck = Deal(7).deck
  var hand: List<Shape> = copy deck[..3], moves = List<Text>()
  for turn, (house, shape, is_flipped) in sample[..roofs] {
    card = hand.find(shape) else panic("the sample plays a card that isn't in the hand")
    hand[card] = deck[3 + turn]
    roof = "\{\"shape\":\"{shape.name}\",\"is_flipped\":{is_flipped}}"
    moves.push("\{\"site\":{house},\"roof\":{roof},\"card\":{card}}")
  }

  moves.join(",")
}

// Opens town 7, with this many of the sample's roofs already built.
pub fn open_town(roofs: Int = 0) -> BrowserTab {
  open_saved(Diary { town: 7, moves: sample_moves(roofs) })
}

pub fn open_free_town(take moves: List<Move> = []) -> BrowserTab {
  open_saved(Diary { town: 7, mode: :free, moves })
}

pub fn open_tree(tree: Tree) -> BrowserTab {
  houses = tree.plan.houses
  moves = List.filled_by(houses.size / 2, i => {
    parent = houses[1 + 2 * i].parent else panic("only the first house has no parent")
    Move.roof(Roofing {
      site: parent,
      roof: houses[parent].attic?.roof else panic("a parent has a roof"),
    })
  })

  open_free_town(moves: moves)
}

pub fn open_saved(diary: Diary, has_touch: Bool = false) -> BrowserTab {
  tab = open_blank_tab()
  if has_touch { tab.add_touch_screen() }
  tab.store(:local, save_key, json.encode(diary))
  tab.visit("/")
  tab
}

pub fn open_phone(roofs: Int) -> BrowserTab {
  tab = open_saved(Diary { town: 7, moves: sample_moves(roofs) }, has_touch: true)
  tab.resize(390, 844)
  tab
}

pub fn middle_of(tab: BrowserTab, target: Str) -> (F64, F64) {
  box = tab.bounding_box(target)
  (box.x + box.width / 2.0, box.y + box.height / 2.0)
}

// Unlike `tap`, this touches a place in the window, whatever is there.
pub fn touch_at(tab: BrowserTab, place: (F64, F64)) {
  tab.finger_down(css("html"), place.0, place.1)
}

// Layout is rounded, so this allows half a pixel.
pub fn lies_inside(inner: BoundingBox, outer: BoundingBox) -> Bool {
  outer.x - 0.5 <= inner.x
    and inner.x + inner.width <= outer.x + outer.width + 0.5
    and outer.y - 0.5 <= inner.y
    and inner.y + inner.height <= outer.y + outer.height + 0.5
}

// Common screens, and others at random, from 320 × 568 and 568 × 320 up. Half of those are small.
pub fn screens(others: Int) -> List<(Int, Int)> {
  var rng = random.new(others)
  var sizes: List<(Int, Int)> = [
    (320, 568), (375, 667), (390, 844), (568, 320), (568, 567), (667, 375), (800, 600), (800, 900),
    (844, 390), (1024, 768), (1100, 700), (1280, 800), (1366, 650),
  ]

  for i in 0..others {
    most = if i % 2 == 0 { 350 } else { 900 }
    (short, long) = (320 + rng.below(most), 568 + rng.below(most))
    sizes.push(if rng.chance(0.4) { (short, long) } else { (long, short) })
  }

  sizes
}

pub fn window_of(width: Int, height: Int) -> BoundingBox {
  BoundingBox { x: 0.0, y: 0.0, width: F64(width), height: F64(height) }
}

// The score, and the roofs left.
pub fn totals(tab: BrowserTab) -> List<Text> { tab.texts(css(".totals dd")) }

// The seeds in hand, and how the next is earned.
pub fn seeds(tab: BrowserTab) -> List<Text> { tab.texts(css(".seeds b, .seeds small")) }

pub fn hand(tab: BrowserTab) -> List<Text> { tab.texts(css(".roof-card b")) }

pub fn line(tab: BrowserTab) -> List<Text> { tab.texts(css(".line b")) }

pub fn room(tab: BrowserTab, house: Int) -> Text { tab.name_of(css("#house-{house}")) }

pub fn site(house: Int) -> Text { css("#site-{house}") }

pub fn plot(place: Plot) -> Text { css("#plot-{place.name}") }

pub fn choose(tab: BrowserTab, shape: Str, is_flipped: Bool = false) {
  place = hand(tab).find(shape) else panic("there's no {shape} in the hand")
  tab.click(css(".roof-card:nth-child({place + 1})"))
  if (tab.attribute("Flip", "aria-pressed") == "true") != is_flipped { tab.click("Flip") }
}

// This uses the keyboard, since a click in the picture would move the test to a real browser.
pub fn add_roof(tab: BrowserTab, house: Int, shape: Str, is_flipped: Bool = false) {
  choose(tab, shape, is_flipped: is_flipped)
  tab.press_in(site(house), "enter")
  tab.press("escape")
}

pub fn plant(tab: BrowserTab, place: Plot) {
  tab.press("s")
  tab.press_in(plot(place), "enter")
  tab.press("escape")
}

pub fn give_hammock(tab: BrowserTab, name: Str) { tab.click("Give {name} the hammock") }

pub fn houses_built(tab: BrowserTab) -> Int { tab.count(css(".house:not(.planned)")) }

pub fn is_zoomed_in(tab: BrowserTab) -> Bool {
  wait(1s)
  tab.bounding_box(css(".scene")).x < 0.0
}

// Seeds and saplings, as they're played on the page.
import test_tabs { BrowserTab, css, open_tab, wait }
import ./picture/drawing { ends_of, sign_on }
import ./playing {
  add_roof, choose, hand, houses_built, line, open_free_town, open_saved, open_town, plant, plot,
  roof_on, room, sample_moves, seeds, site, totals,
}
import ./rules/diary { Diary }
import ./rules/game { Move }
import ./rules/plots { Plot }

with test_tabs

fn holds_seed(tab: BrowserTab) -> Bool { tab.attribute(css(".seeds"), "aria-pressed") == "true" }

// Each plot's sign from left to right, with a "." for one that has no control.
fn plot_signs(tab: BrowserTab) -> Text {
  marks = Plot.all.map(place => {
    if tab.count(plot(place)) == 0 { "." } else { sign_on(tab, "#plot-{place.name}") }
  })

  marks.join("")
}

// The houses that each bridge between trees is drawn to join.
fn crossings(tab: BrowserTab) -> List<(Int, Int)> {
  var found = List<(Int, Int)>()
  for i in 1..=tab.count(css(".footbridge")) {
    if tab.count(css(".crossing:nth-child({i})")) == 0 { continue }
    found.push(ends_of(tab, ".crossing:nth-child({i})") else panic("a bridge ends in the air"))
  }

  found
}

test "the tenth roof earns a seed, and so does the fourth pool" {
  tab = open_town(roofs: 9)
  before = tab.screen()
  tab.press("s")
  expect tab.screen() == before and tab.is_disabled(css(".seeds")) and plot_signs(tab) == "...."
  expect seeds(tab) == ["0 seeds", "Next: 10th roof or all 4 pools"]

  choose(tab, "Lean-to")
  tab.focus(site(7))
  expect tab.has_text(css(".extras"), "It earns a seed.")
  tab.press("enter")
  expect seeds(tab) == ["1 seed", "Next: all 4 pools"]
  expect not tab.has_text(css(".advice"), "seed")

  add_roof(tab, 18, "Lean-to", is_flipped: true)
  add_roof(tab, 19, "Barn")
  choose(tab, "Cottage")
  tab.focus(site(23))
  expect tab.has_text(css(".extras"), "The sunlight earns 2 more roofs. It earns a seed.")
  tab.press("enter")
  expect seeds(tab) == ["2 seeds", "No more to earn"]
  tab.click("Undo")
  expect seeds(tab) == ["1 seed", "Next: all 4 pools"]
}

// After these eight roofs, a Barn on house 15 reaches the fourth pool.
fn open_short_of_last_pool() -> BrowserTab {
  moves: List<Move> = [
    roof_on(0, :gable),
    roof_on(2, :barn, is_flipped: true),
    roof_on(1, :catslide, is_flipped: true),
    roof_on(5, :saltbox, is_flipped: true),
    roof_on(3, :lean_to),
    roof_on(9, :cottage),
    roof_on(8, :catslide),
    roof_on(13, :lean_to, is_flipped: true),
  ]

  open_saved(Diary { town: 7, moves })
}

test "the fourth pool earns its seed even before the tenth roof" {
  tab = open_short_of_last_pool()
  add_roof(tab, 15, "Barn")
  expect tab.count(css(".pool.reached")) == 4
  expect seeds(tab) == ["1 seed", "Next: 10th roof"] and totals(tab)[1] == "15"
}

test "a tenth roof that reaches the fourth pool earns both seeds" {
  tab = open_short_of_last_pool()
  add_roof(tab, 7, "Gable")
  choose(tab, "Barn")
  tab.focus(site(15))
  expect tab.has_text(css(".extras"), "The sunlight earns 2 more roofs. It earns 2 seeds.")
  tab.press("enter")
  expect seeds(tab)[0] == "2 seeds" and totals(tab)[1] == "14"
}

test "a sapling is forecast, and spends a seed and a roof but no card" {
  tab = open_town(roofs: 12)
  expect totals(tab) == ["124", "10"] and hand(tab) == ["Cottage", "Catslide", "Gable"]
  if each(true, false) { tab.press("s") } else { tab.click(css(".seeds")) }
  expect plot_signs(tab) == "++++" and tab.count(css(".site")) == 4
  tab.focus(plot(:far_left))
  expect tab.texts(css(".gain")) == ["+9"]
  tab.focus(plot(:near_left))
  expect tab.texts(css(".gain")) == ["+15"] and tab.texts(css(".moving b")) == ["Bjorn"]
  expect tab.texts(css(".advice h2, .advice p")) == [
    "A sapling, near left",
    "4,900 tiles at 0°, for Bjorn the bear",
    "It sprouts 1 footbridge. Tick the beetle finds an empty room.",
  ]

  tab.press("enter")
  expect tab.is_focused(site(25))
  tab.press("escape")
  expect tab.is_visible("Bjorn the bear moved in.") and not holds_seed(tab)
  expect room(tab, 25) == "4,900 tiles at 0°, for Bjorn the bear" and crossings(tab) == [(0, 25)]
  expect room(tab, 20).ends_with("for Tick the beetle")
  expect totals(tab) == ["139", "9"] and seeds(tab)[0] == "0 seeds"
  expect hand(tab) == ["Cottage", "Catslide", "Gable"]
  expect line(tab) == ["Orson", "Emmy", "Kenji", "Omar", "Priya", "Mochi"]
}

fn expect_roofed_sapling(tab: BrowserTab) {
  expect room(tab, 26) == "2,875 tiles at 40°, for Kenji"
  expect room(tab, 27) == "2,025 tiles at 50°, for Priya"
  expect crossings(tab) == [(0, 25), (1, 26), (15, 26), (17, 27)]
  expect tab.texts(css("#score, .bridges dd, .crossings dd")) == ["167", "4", "24"]
  expect hand(tab) == ["Cottage", "Catslide", "Gable"]
}

test "a sapling takes roofs, in each tab and after a reload, and Undo leaves its seed chosen" {
  set_time_limit(120s)
  tab = open_town(roofs: 12)
  tab.click("Wind")
  other = open_tab("/")
  tab.press("s")
  tab.press("escape")  // This closes the switch's tooltip.
  start = tab.screen()
  plant(tab, :near_left)
  choose(tab, "Catslide")
  tab.press_in(site(25), "enter")
  expect tab.has_text(css(".advice"), "would run into another house") and houses_built(tab) == 26

  add_roof(tab, 25, "Cottage", is_flipped: true)
  expect_roofed_sapling(tab)
  expect_roofed_sapling(other)
  tab.reload()
  expect_roofed_sapling(tab)

  for _ in 0..2 { tab.click("Undo") }
  tab.click("Flip")
  expect tab.screen() == start and holds_seed(tab) and plot_signs(tab) == "++++"
  expect houses_built(tab) == 25 and houses_built(other) == 25
}

test "a free town's four seeds can be planted by keyboard alone" {
  tab = open_free_town()
  expect seeds(tab) == ["4 seeds", "No more to earn"] and totals(tab) == ["8", "60"]
  var scores = List<Text>()
  for place in Plot.all {
    tab.press("s")
    for _ in 0..3 {
      if tab.count(css(".plot:focus")) == 0 { tab.press("tab") }
    }

    expect tab.is_focused(plot(place))
    tab.press("enter")
    scores.push(totals(tab)[0])
  }

  tab.press("escape")
  tenants = [1, 2, 3, 4].map(house => room(tab, house).replace("4,900 tiles at 0°, for ", ""))
  expect tenants == ["Ursula the bear", "Bjorn the bear", "Honey the bear", "Theo"]
  expect scores == ["16", "36", "50", "61"] and crossings(tab) == [(0, 2), (1, 2), (0, 3), (3, 4)]
  expect totals(tab)[1] == "56" and seeds(tab)[0] == "0 seeds"
}

test "a sapling that would run into a house is refused, and costs nothing" {
  barns = [2, 3, 5].map(house => roof_on(house, :barn))
  tab = open_free_town(
    moves: [roof_on(0, :saltbox, is_flipped: true)]
      + barns
      + [roof_on(7, :lean_to, is_flipped: true)]
  )

  tab.press("s")
  expect plot_signs(tab) == "+×++"
    and tab.name_of(plot(:near_left)) == "Plant the near left plot, blocked"
  tab.press_in(plot(:near_left), "enter")
  expect tab.has_text(css(".advice"), "The sapling would run into a house.")
  expect tab.count(css(".struck")) == 1 and tab.count(css(".house")) == 11
  expect seeds(tab)[0] == "4 seeds" and totals(tab)[1] == "55" and holds_seed(tab)
}

test "a sapling and a branch that would meet in the wind are too close, whichever comes second" {
  is_planted_first = each(false, true)
  shift = Int(is_planted_first)
  first: List<Move> = if is_planted_first { [:sapling(:near_left)] } else { [] }
  tab = open_free_town(
    moves: first + [
      roof_on(0, :barn, is_flipped: true),
      roof_on(2 + shift, :saltbox, is_flipped: true),
      roof_on(4 + shift, :cottage),
      roof_on(5 + shift, :catslide),
    ]
  )

  choose(tab, "Cottage", is_flipped: true)
  tab.press_in(site(7 + shift), "enter")
  if not is_planted_first {
    tab.press("s")
    tab.press_in(plot(:near_left), "enter")
  }

  expect tab.has_text(
    css(".advice"),
    "That’s too close. The houses would knock together in the wind.",
  )
  expect totals(tab)[1] == "55"
}

test "a saved planting that the rules refuse cuts the save short" {
  far_left = Move.sapling(:far_left)
  early = sample_moves(9) + [far_left] + sample_moves(10)[9..]
  (diary, houses) = each(
    (Diary { town: 7, moves: early }, 19),
    (Diary { town: 7, mode: :free, moves: [far_left, far_left, roof_on(0, :gable)] }, 2),
  )

  expect houses_built(open_saved(diary)) == houses
}

test "choosing a card puts the seed away, and doesn't flip it or leave a plot aimed at" {
  tab = open_free_town(moves: [:sapling(:near_right)])
  tab.focus(site(0))
  for _ in 0..2 { tab.press("s") }
  expect plot_signs(tab) == "++.+"
    and tab.count(css(".planned, .roof-card[aria-pressed=true]")) == 0
  tab.focus(plot(:far_left))
  tab.press(each("1", "2"))
  expect plot_signs(tab) == "...." and not holds_seed(tab) and tab.count(css(".planned")) == 0
  expect tab.attribute("Flip", "aria-pressed") == "false" and tab.count(css(".site")) == 2
}

test "a seed is put away when another tab spends it" {
  tab = open_town(roofs: 12)
  tab.press("s")
  tab.focus(plot(:far_left))
  plant(open_tab("/"), :far_right)
  expect houses_built(tab) == 26 and plot_signs(tab) == "...." and tab.count(css(".planned")) == 0
}

test "Grow roofs the largest house on any tree, and never plants" {
  tab = open_free_town(moves: [roof_on(0, :gable), :sapling(:far_left)])
  tab.press("s")
  tab.click("Grow")
  wait(800ms)
  expect [1, 2, 3].all(house => tab.count(css("#house-{house} .roof")) == 1)
  expect houses_built(tab) == 10 and seeds(tab)[0] == "3 seeds" and holds_seed(tab)
}

// Steps that the page's tests share.
import test_tabs { BrowserTab, css, open_tab }

pub fn open_town() -> BrowserTab { open_tab("/") }

pub fn site(house: Int) -> Text { css("#site-{house}") }

pub fn choose(tab: BrowserTab, shape: Str, is_flipped: Bool = false) {
  place = tab.texts(css(".roof-card b")).find(shape) else panic("there's no {shape} in the hand")
  tab.click(css(".roof-card:nth-child({place + 1})"))
  if (tab.attribute("Flip", "aria-pressed") == "true") != is_flipped { tab.click("Flip") }
}

pub fn build(tab: BrowserTab, house: Int, shape: Str, is_flipped: Bool = false) {
  choose(tab, shape, is_flipped: is_flipped)
  tab.click(site(house))
}

pub fn houses_built(tab: BrowserTab) -> Int { tab.count(css(".house:not(.planned)")) }

// A whole game of town 7, which reaches every pool and has two footbridges.
const sample = [
  (0, "Barn", false),
  (1, "Gable", false),
  (4, "Saltbox", true),
  (2, "Cottage", true),
  (8, "Barn", false),
  (9, "Lean-to", true),
  (5, "Saltbox", false),
  (6, "Gable", false),
  (3, "Catslide", true),
  (17, "Cottage", true),
  (7, "Lean-to", false),
  (21, "Catslide", false),
  (23, "Barn", false),
  (11, "Lean-to", true),
  (13, "Saltbox", false),
  (19, "Catslide", false),
  (29, "Gable", false),
  (20, "Barn", true),
  (25, "Catslide", false),
  (31, "Saltbox", true),
  (16, "Gable", false),
  (35, "Lean-to", false),
  (10, "Cottage", false),
  (15, "Gable", false),
]

pub fn play_sample(tab: BrowserTab, roofs: Int) {
  for (house, shape, is_flipped) in sample[..roofs] {
    build(tab, house, shape, is_flipped: is_flipped)
  }
}

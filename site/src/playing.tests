// Steps that the page's tests share.
import test_tabs { BrowserTab, css, open_tab }

pub fn open_town() -> BrowserTab { open_tab("/") }

pub fn site(house: Int) -> Text { css("#site-{house}") }

pub fn choose(tab: BrowserTab, shape: Str, is_flipped: Bool = false) {
  place = tab.texts(css(".roof-card b")).find(shape) else panic("there's no {shape} in the hand")
  tab.click(css(".roof-card:nth-child({place + 1})"))
  if (tab.attribute("Flip", "aria-pressed") == "true") != is_flipped { tab.click("Flip") }
}

pub fn build(tab: BrowserTab, house: Int, shape: Str, is_flipped: Bool = false) {
  choose(tab, shape, is_flipped: is_flipped)
  tab.click(site(house))
}

pub fn houses_built(tab: BrowserTab) -> Int { tab.count(css(".house:not(.planned)")) }

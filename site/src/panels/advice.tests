// Whether a forecast can be seen. What it says is tested with the register.
import test_tabs { BrowserTab, css }
import ../playing {
  choose, give_hammock, houses_built, lies_inside, open_phone, open_town, sample, site, window_of,
}

with test_tabs

// The words are cut off at the edge of their box, and of the window.
fn is_in_sight(tab: BrowserTab, target: Str, width: Int, height: Int) -> Bool {
  frame = tab.bounding_box(css(".advice"))
  tab.bounding_boxes(target)
    .all(box => lies_inside(box, frame) and lies_inside(box, window_of(width, height)))
}

fn whole() -> Text { css(".advice h2, .advice p") }
fn heading() -> Text { css(".advice h2") }
fn warning() -> Text { css(".advice p", showing: "gives up") }

test "in a window, all of a long forecast is in sight, and the picture stays where it was" {
  set_time_limit(120s)
  (width, height) = each((1280, 800), (1100, 700), (800, 600))
  tab = open_town(roofs: 14)
  tab.resize(width, height)
  choose(tab, "Barn")
  before = tab.bounding_box(css("#house-0"))
  tab.hover(css("#site-6 .ring"))
  expect is_in_sight(tab, whole(), width, height) and tab.bounding_box(css("#house-0")) == before
  expect tab.texts(whole()) == [
    "839 tiles = 563 + 276",
    "Orson gives up waiting.",
    "563 tiles at 85°, for Juno the cat, in the sun",
    "276 tiles at 5°, for Bead the beetle, in the sun",
    "4 beetles find empty rooms.",
  ]
}

test "on a phone, the heading and who gives up are in sight, and Build can be tapped" {
  set_time_limit(120s)
  (width, height) = each((390, 844), (320, 568), (667, 375))
  tab = open_phone(14)
  tab.resize(width, height)
  choose(tab, "Barn")
  tab.tap(css("#site-6 .ring"))
  expect [heading(), warning()].all(target => is_in_sight(tab, target, width, height))
  expect lies_inside(tab.bounding_box("Build"), window_of(width, height))
  tab.tap("Build")
  expect houses_built(tab) == 31
}

test "the warning that the hammock's owner would give up is in sight, with all the rest" {
  tab = open_town(roofs: 12)
  tab.resize(1200, 800)
  give_hammock(tab, "Bjorn")
  tab.hover(css("#site-23 .ring"))
  expect is_in_sight(tab, whole(), 1200, 800)
  expect tab.texts(whole()) == [
    "1,144 tiles = 671 + 473",
    "Bjorn gives up waiting.",
    "671 tiles at 80°, for Mochi the cat, in the sun",
    "473 tiles at 170°, empty for now, in the sun",
    "The sunlight earns 2 more roofs. It earns a seed. Tick the beetle finds an empty room.",
  ]
}

test "each of the sample's forecasts is all in sight" {
  set_time_limit(120s)
  tab = open_town()
  tab.resize(1152, 720)
  tab.click("Wind")
  for (house, shape, is_flipped) in sample {
    choose(tab, shape.label, is_flipped: is_flipped)
    tab.focus(site(house))
    expect tab.count(css(".planned")) == 2 and is_in_sight(tab, whole(), 1152, 720)
    tab.press("enter")
    tab.press("escape")
  }
}

// The zoom, and how it follows the focus. Double clicks and double taps are in presses.tests.
import random
import test_tabs { BoundingBox, BrowserTab, css, role, wait }
import ../playing {
  add_roof, choose, houses_built, is_zoomed_in, open_free_town, open_town, roof_on, save_key, site,
}

with test_tabs

// The focus is left on the picture's frame, which comes just before the open houses.
fn zoom_in(tab: BrowserTab, times: Int) {
  tab.set_frame_rate(4)
  for _ in 0..times { tab.click("Zoom in") }
  tab.focus(css(".zoomable-frame"))
  wait(500ms)
}

// This is measured from the picture's corner, since a phone's page can scroll.
fn box_of(tab: BrowserTab, selector: Str) -> BoundingBox {
  (box, stage) = (tab.bounding_box(css(selector)), tab.bounding_box(css(".stage")))
  BoundingBox { ..box, x: box.x - stage.x, y: box.y - stage.y }
}

// Where the whole scene is drawn, which tells both the pan and the zoom.
fn view_of(tab: BrowserTab) -> BoundingBox { box_of(tab, ".scene") }

fn is_in_picture(tab: BrowserTab, square: BoundingBox) -> Bool {
  stage = tab.bounding_box(css(".stage"))
  0.0 <= square.x + square.width / 2.0 <= stage.width
    and 0.0 <= square.y + square.height / 2.0 <= stage.height
}

fn focused_square(tab: BrowserTab) -> BoundingBox {
  box_of(tab, ".site:focus .ring, .house:focus .wall")
}

test "zoomed in, Tab and N bring each house into the picture, and after Show all they move nothing" {
  set_time_limit(120s)
  (key, houses) = each(("tab", 13), ("n", 25))
  tab = open_town(roofs: 12)
  tab.resize(1366, 800)
  zoom_in(tab, 2)
  width = view_of(tab).width
  for _ in 0..houses {
    tab.press(key)
    wait(500ms)
    expect is_in_picture(tab, focused_square(tab)) and view_of(tab).width.is_near(width, 0.01)
  }

  tab.click("Show all")
  zoom_in(tab, 0)
  whole = view_of(tab)
  for _ in 0..houses {
    tab.press(key)
    wait(250ms)
    expect view_of(tab) == whole
  }
}

fn focused_house(tab: BrowserTab) -> Text? {
  house = css(".site:focus, .house:focus")
  if tab.count(house) == 0 { none } else { tab.attribute(house, "id") }
}

test "a key pans just when it moves the focus to a house that's out of view, and then shows it" {
  set_time_limit(120s)
  (width, height, times) = each((1366, 800, 1), (390, 760, 2), (844, 390, 3))
  tab = open_town(roofs: 8)
  tab.resize(width, height)
  tab.click("Wind")
  zoom_in(tab, times)
  keys = ["tab", "shift+tab", "n", "p", "enter", "space", "f", "ctrl+z"]
  var rng = random.new(width), pans = 0, stays = 0
  for key in rng.sample(List.filled_by(32, i => keys[i % keys.size]), 32) {
    if focused_house(tab) is none { tab.focus(css(".zoomable-frame")) }
    (from, before) = (focused_house(tab), view_of(tab))
    tab.press(key)
    wait(500ms)
    after = view_of(tab)
    expect after.width.is_near(before.width, 0.01)
    if focused_house(tab) is none or focused_house(tab) == from {
      expect after == before
      continue
    }

    square = focused_square(tab)
    unpanned = BoundingBox {
      ..square,
      x: square.x - after.x + before.x,
      y: square.y - after.y + before.y,
    }

    expect is_in_picture(tab, square) and (after == before) == is_in_picture(tab, unpanned)
    if after == before { stays += 1 } else { pans += 1 }
  }

  expect pans > 0 and stays > 0
}

// The camera glides to take in each new roof, which moves the house after the focus has reached it.
test "each house that Enter goes on to is in the picture once the camera has settled" {
  set_time_limit(120s)
  tab = open_free_town()
  choose(tab, "Lean-to")
  zoom_in(tab, each(1, 3))
  tab.press("tab")
  for roofs in 1..=8 {
    tab.press("f")
    tab.press("enter")
    wait(1500ms)
    expect houses_built(tab) == 1 + 2 * roofs and is_in_picture(tab, focused_square(tab))
  }
}

// At this zoom, only the top of the first house shows, and its middle is below the picture.
test "pointing at a house, or clicking or tapping it, doesn't pan" {
  set_time_limit(120s)
  tab = open_town()
  tab.click("Wind")
  zoom_in(tab, 1)
  (before, square) = (view_of(tab), tab.bounding_box(css("#site-0 .ring")))
  expect not is_in_picture(tab, square)
  (x, y) = (square.x + square.width / 2.0, square.y + 5.0)
  match each("point", "click", "tap") {
    "point" => tab.point_at(css(".stage"), x, y)
    "click" => {
      tab.point_at(css(".stage"), x, y)
      tab.pointer_down()
      tab.pointer_up()
    }
    else => {
      tab.finger_down(css(".stage"), x, y)
      tab.finger_up()
    }
  }

  wait(1s)
  expect view_of(tab) == before and tab.count(css(".house")) == 3
}

test "a pan that slides houses under a resting mouse leaves the roof on the focused house" {
  set_time_limit(120s)
  tab = open_town(roofs: 12)
  tab.resize(1366, 800)
  tab.click("Wind")
  zoom_in(tab, 2)
  tab.point_at(css(".stage"), 535.0, 320.0)
  for _ in 0..13 {
    tab.press("tab")
    wait(500ms)
    expect tab.count(css(".site.aimed:focus")) == 1
  }

  // Once the mouse moves, it aims again.
  tab.press("escape")
  square = focused_square(tab)
  tab.point_at(css(".stage"), 5.0, 320.0)
  tab.point_at(css(".stage"), square.x + square.width / 2.0, square.y + square.height / 2.0)
  expect tab.count(css(".site.aimed:focus")) == 1
}

test "a pan that slides houses under a resting mouse leaves the tooltip on the focused house" {
  set_time_limit(120s)
  tab = open_town(roofs: 12)
  tab.resize(1366, 800)
  tab.click("Wind")
  zoom_in(tab, 2)
  tab.point_at(css(".stage"), 350.0, 400.0)
  for _ in 0..8 {
    tab.press("n")
    wait(1s)
    expect tab.texts(role(:tooltip)) == [tab.name_of(css(".house:focus"))]
  }

  for x in [310.0, 300.0] { tab.point_at(css(".stage"), x, 400.0) }
  wait(1s)
  expect tab.texts(role(:tooltip)) == ["3,290 tiles at 55°, for Ada"]
}

test "a drag just after Enter isn't undone as the camera glides" {
  set_time_limit(120s)
  tab = open_town(roofs: 1)
  zoom_in(tab, 2)
  tab.press("tab")
  tab.press("enter")
  wait(250ms)
  tab.point_at(css(".stage"), 900.0, 100.0)
  tab.pointer_down()
  tab.point_at(css(".stage"), 100.0, 100.0)
  dragged = view_of(tab)
  wait(1s)
  expect view_of(tab) == dragged
}

test "in a window that scrolls, the house that's panned to is on the screen" {
  set_time_limit(120s)
  tab = open_town(roofs: 12)
  tab.resize(320, 480)
  tab.click("Wind")
  zoom_in(tab, 2)
  for key in List.filled(8, "tab") + ["n"] {
    tab.press(key)
    wait(500ms)
    square = tab.bounding_box(css(".site:focus .ring, .house:focus .wall"))
    expect 0.0 <= square.y + square.height / 2.0 <= 480.0
  }
}

test "Undo zooms out once only the first house is left, even if the hammock has been given" {
  tab = open_free_town(moves: [:hammock(0), roof_on(0, :gable)])
  whole = view_of(tab)
  zoom_in(tab, 2)
  expect view_of(tab).width > whole.width
  tab.click("Undo")
  wait(1s)
  expect view_of(tab) == whole
}

test "a new town is shown whole, even if the old one was zoomed in" {
  tab = open_town(roofs: each(0, 2))
  tab.click("Zoom in")

  // It may differ in its number or in how it's built, and may be planted here or in another tab.
  match each("number", "mode", "other tab") {
    "number" => for button in ["New town", "Plant it"] { tab.click(button) }
    "mode" => {
      for button in [
        "New town",
        "This one again",
        "Freely, with 60 roofs of any shape",
        "Plant it",
      ] {
        tab.click(button)
      }
    }
    else => tab.store(:local, save_key, `{"town":8}`)
  }

  expect not is_zoomed_in(tab)
}

test "a roof can be built while zoomed in, and dragging the picture builds nothing" {
  tab = open_town()
  tab.click("Wind")
  add_roof(tab, 0, "Barn")
  choose(tab, "Gable")
  tab.click("Zoom in")
  wait(1s)
  box = tab.bounding_box(site(1))
  (x, y) = (box.x + box.width / 2.0, box.y + box.height / 2.0)
  tab.point_at(css(".stage"), x, y)
  tab.pointer_down()
  tab.point_at(css(".stage"), x + 40.0, y)
  tab.pointer_up()
  expect houses_built(tab) == 3 and tab.bounding_box(site(1)).x > box.x + 30.0
  wait(1s)
  tab.click(site(1))
  expect houses_built(tab) == 5
}

test "a pinch zooms in, even with a finger on the house that's being tried" {
  tab = open_town()
  tab.click("Wind")
  tab.tap(site(0))
  wait(1s)
  box = tab.bounding_box(css("#site-0 .ring"))
  (x, y) = (box.x + box.width / 2.0, box.y + box.height / 2.0)
  tab.finger_down(css(".stage"), x, y, finger: 1)
  tab.finger_down(css(".stage"), x + 100.0, y - 100.0, finger: 2)
  tab.finger_move(css(".stage"), x + 200.0, y - 200.0, finger: 2)
  for finger in [2, 1] { tab.finger_up(finger: finger) }
  expect is_zoomed_in(tab) and houses_built(tab) == 1
}

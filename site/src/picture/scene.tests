// These read the drawing back from its attributes, and judge it without the rules' own geometry.
import test_tabs { css, open_blank_tab, wait }
import ../playing { add_roof, choose, houses_built, is_zoomed_in, open_town, save_key, site }
import ./drawing { ends_of, numbers_in, squares }

with test_tabs

test "in still air, each house is drawn at its size and tilt, and the roof meets them both" {
  tab = open_town()
  tab.click("Wind")
  add_roof(tab, 0, "Saltbox", is_flipped: true)
  drawn = squares(tab)
  expect drawn.map(square => square.tiles().round()) == [10_000.0, 7500.0, 2500.0]
  expect drawn.map(square => square.heading().round()) == [0.0, 30.0, -60.0]
  expect numbers_in(tab, ".roof", "points").map(n => n.round())
    == [-50.0, -50.0, -25.0, -93.0, 50.0, -50.0]
}

test "the air is still for someone who has asked for less motion" {
  tab = open_blank_tab()
  tab.set_reduced_motion(true)
  tab.visit("/")
  tab.click(site(0))
  before = squares(tab)
  wait(1s)
  expect squares(tab) == before
  tab.click("Wind")
  wait(1s)
  expect squares(tab) != before
}

test "each end of a footbridge stays at the middle of a side wall" {
  tab = open_town(roofs: 24)
  wait(1s)
  expect tab.count(css(".footbridge")) == 2
  expect ends_of(tab, ".footbridge:first-child") is not none
}

test "the camera takes in the whole town" {
  tab = open_town(roofs: 24)
  wait(2s)
  [left, top, width, _] = numbers_in(tab, ".scene", "viewBox") else panic("it has four numbers")
  for square in squares(tab) {
    half = square.extent(1.0, 0.0)
    expect left + half < square.x < left + width - half and top + half < square.y
  }
}

test "a roof can be built while zoomed in, and dragging the picture builds nothing" {
  tab = open_town()
  tab.click("Wind")
  add_roof(tab, 0, "Barn")
  choose(tab, "Gable")
  tab.click("Zoom in")
  wait(1s)
  box = tab.bounding_box(site(1))
  (x, y) = (box.x + box.width / 2.0, box.y + box.height / 2.0)
  tab.point_at(css(".stage"), x, y)
  tab.pointer_down()
  tab.point_at(css(".stage"), x + 40.0, y)
  tab.pointer_up()
  expect houses_built(tab) == 3 and tab.bounding_box(site(1)).x > box.x + 30.0
  wait(1s)
  tab.click(site(1))
  expect houses_built(tab) == 5
}

test "a pinch zooms in, even with a finger on the house that's being tried" {
  tab = open_town()
  tab.click("Wind")
  tab.tap(site(0))
  wait(1s)
  box = tab.bounding_box(css("#site-0 .ring"))
  (x, y) = (box.x + box.width / 2.0, box.y + box.height / 2.0)
  tab.finger_down(css(".stage"), x, y, finger: 1)
  tab.finger_down(css(".stage"), x + 100.0, y - 100.0, finger: 2)
  tab.finger_move(css(".stage"), x + 200.0, y - 200.0, finger: 2)
  for finger in [2, 1] { tab.finger_up(finger: finger) }
  expect is_zoomed_in(tab) and houses_built(tab) == 1
}

test "a new town is shown whole, even if the old one was zoomed in" {
  tab = open_town(roofs: each(0, 2))
  tab.click("Zoom in")

  // It may differ in its number or in how it's built, and may be planted here or in another tab.
  match each("number", "mode", "other tab") {
    "number" => for button in ["New town", "Plant it"] { tab.click(button) }
    "mode" => {
      for button in [
        "New town",
        "This one again",
        "Freely, with 60 roofs of any shape",
        "Plant it",
      ] {
        tab.click(button)
      }
    }
    else => tab.store(:local, save_key, `{"town":8}`)
  }

  expect not is_zoomed_in(tab)
}

test "a house has sunflowers just if its middle is drawn inside a pool" {
  tab = open_town(roofs: 20)
  tab.click("Wind")
  pools = List.filled_by(4, i => numbers_in(tab, ".pool:nth-child({i + 1})", "transform"))
  radius = numbers_in(tab, ".pool:first-child .disc", "r")[0]
  for i, square in squares(tab) {
    is_inside = pools.any(pool => (square.x - pool[0]).hypot(square.y - pool[1]) <= radius)
    expect is_inside == (tab.count(css(".house:nth-child({i + 1}) .petals")) == 1)
  }
}

test "the house that's marked as in the way is the nearest one above the refused roof" {
  tab = open_town(roofs: 20)
  tab.focus(site(11))
  corners = numbers_in(tab, ".struck", "d")
  drawn = squares(tab)
  (x, y) = (drawn[11].x + 150.0 * drawn[11].sin, drawn[11].y - 150.0 * drawn[11].cos)
  nearest = drawn.min_by(square => (square.x - x).hypot(square.y - y).to_int_clamped())
    else panic("there are houses")
  expect nearest.x.is_near((corners[0] + corners[4]) / 2.0, 0.01)
  expect nearest.y.is_near((corners[1] + corners[5]) / 2.0, 0.01)
}

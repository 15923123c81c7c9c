// The sketch of a refused move. A move's gain is read with its forecast, in panels/advice.tests.
import test_tabs { css }
import ../playing { choose, open_free_town, open_town, roof_on, site, totals }
import ./drawing { numbers_in, squares }

with test_tabs

test "a roof that would collide marks the house that's in its way, and isn't drawn as built" {
  tab = open_town(roofs: 20)
  tab.press_in(site(11), "enter")
  expect tab.has_text(css(".advice"), "would run into another house")
  expect tab.count(css(".struck")) == 1 and tab.count(css(".house")) == 41
}

test "the house that's marked as in the way is the nearest one above the refused roof" {
  tab = open_town(roofs: 20)
  tab.focus(site(11))
  corners = numbers_in(tab, ".struck", "d")
  drawn = squares(tab)
  (x, y) = (drawn[11].x + 150.0 * drawn[11].sin, drawn[11].y - 150.0 * drawn[11].cos)
  nearest = drawn.min_by(square => (square.x - x).hypot(square.y - y).to_int_clamped())
    else panic("there are houses")
  expect nearest.x.is_near((corners[0] + corners[4]) / 2.0, 0.01)
  expect nearest.y.is_near((corners[1] + corners[5]) / 2.0, 0.01)
}

test "a roof that would go into the ground is sketched, and marks no house as in its way" {
  gables = [0, 1, 3].map(house => roof_on(house, :gable))
  tab = open_free_town(moves: gables + [5, 7, 9].map(house => roof_on(house, :lean_to)))
  choose(tab, "Gable")
  tab.press_in(site(11), "enter")
  expect tab.texts(css(".advice p"))
    == ["That roof would push a house into the ground. Try another roof, or another house."]
  expect tab.count(css(".sketch")) == 1 and tab.count(css(".struck")) == 0
  expect totals(tab)[1] == "54"
}

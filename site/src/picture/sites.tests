import test_tabs { BrowserTab, css, wait }
import ../playing { choose, open_free_town, open_town, roof_on, site, totals }
import ./drawing { numbers_in, sign_on, squares }

with test_tabs

// A "+" is 18 wide on a house that's 100 wide, and a "×" is 12. Either has a wider box if it's
// turned, by 1% at about half a degree.
fn upright_sign(tab: BrowserTab, house: Int) -> Text {
  [cos, sin, ..] = numbers_in(tab, "#site-{house}", "transform") else panic("it has a matrix")
  square = tab.bounding_box(css("#site-{house} .ring"))
  side = square.width * cos.hypot(sin) / (cos.abs() + sin.abs())
  width = 100.0 * tab.bounding_box(css("#site-{house} .sign")).width / side
  match sign_on(tab, "#site-{house}") {
    "+" if width.is_near(18.0, 0.18) => "+"
    "×" if width.is_near(12.0, 0.12) => "×"
    else => "askew"
  }
}

test "at 45°, an open house still wears a + and a blocked one a ×" {
  moves = [0, 1, 4, 5, 8, 9, 12].map(house => roof_on(house, :gable))
  tab = open_free_town(moves: moves)
  tab.click("Wind")
  choose(tab, "Gable")
  expect [2, 3, 13, 14].map(house => upright_sign(tab, house)) == ["+", "+", "×", "×"]
}

test "each sign agrees with its house's label, at every tilt and as the town sways" {
  set_time_limit(120s)
  tab = open_town(roofs: 20)
  tab.set_frame_rate(4)
  var seen = Set<Text>()
  for house in 0..41 {
    if tab.count(site(house)) == 0 { continue }
    wait(250ms)
    sign = upright_sign(tab, house)
    expect sign == if tab.name_of(site(house)).ends_with("blocked") { "×" } else { "+" }
    seen.add(sign)
  }

  expect seen.size == 2
}

test "a roof that would collide marks the house that's in its way, and isn't drawn as built" {
  tab = open_town(roofs: 20)
  tab.press_in(site(11), "enter")
  expect tab.has_text(css(".advice"), "would run into another house")
  expect tab.count(css(".struck")) == 1 and tab.count(css(".house")) == 41
}

test "the house that's marked as in the way is the nearest one above the refused roof" {
  tab = open_town(roofs: 20)
  tab.focus(site(11))
  corners = numbers_in(tab, ".struck", "d")
  drawn = squares(tab)
  (x, y) = (drawn[11].x + 150.0 * drawn[11].sin, drawn[11].y - 150.0 * drawn[11].cos)
  nearest = drawn.min_by(square => (square.x - x).hypot(square.y - y).to_int_clamped())
    else panic("there are houses")
  expect nearest.x.is_near((corners[0] + corners[4]) / 2.0, 0.01)
  expect nearest.y.is_near((corners[1] + corners[5]) / 2.0, 0.01)
}

test "a roof that would go into the ground is sketched, and marks no house as in its way" {
  gables = [0, 1, 3].map(house => roof_on(house, :gable))
  tab = open_free_town(moves: gables + [5, 7, 9].map(house => roof_on(house, :lean_to)))
  choose(tab, "Gable")
  tab.press_in(site(11), "enter")
  expect tab.texts(css(".advice p"))
    == ["That roof would push a house into the ground. Try another roof, or another house."]
  expect tab.count(css(".sketch")) == 1 and tab.count(css(".struck")) == 0
  expect totals(tab)[1] == "54"
}

import test_tabs { BrowserTab, css, wait }
import ../playing { choose, open_free_town, open_town, roof_on, site }
import ./drawing { numbers_in, sign_on }

with test_tabs

// A "+" is 18 wide on a house that's 100 wide, and a "×" is 12. Either has a wider box if it's
// turned, by 1% at about half a degree.
fn upright_sign(tab: BrowserTab, house: Int) -> Text {
  [cos, sin, ..] = numbers_in(tab, "#site-{house}", "transform") else panic("it has a matrix")
  square = tab.bounding_box(css("#site-{house} .ring"))
  side = square.width * cos.hypot(sin) / (cos.abs() + sin.abs())
  width = 100.0 * tab.bounding_box(css("#site-{house} .sign")).width / side
  match sign_on(tab, "#site-{house}") {
    "+" if width.is_near(18.0, 0.18) => "+"
    "×" if width.is_near(12.0, 0.12) => "×"
    else => "askew"
  }
}

test "at 45°, an open house still wears a + and a blocked one a ×" {
  moves = [0, 1, 4, 5, 8, 9, 12].map(house => roof_on(house, :gable))
  tab = open_free_town(moves: moves)
  tab.click("Wind")
  choose(tab, "Gable")
  expect [2, 3, 13, 14].map(house => upright_sign(tab, house)) == ["+", "+", "×", "×"]
}

test "each sign agrees with its house's label, at every tilt and as the town sways" {
  set_time_limit(120s)
  tab = open_town(roofs: 20)
  tab.set_frame_rate(4)
  var seen = Set<Text>()
  for house in 0..41 {
    if tab.count(site(house)) == 0 { continue }
    wait(250ms)
    sign = upright_sign(tab, house)
    expect sign == if tab.name_of(site(house)).ends_with("blocked") { "×" } else { "+" }
    seen.add(sign)
  }

  expect seen.size == 2
}

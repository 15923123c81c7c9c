// Reads the drawing back from its attributes, for the picture's tests.
import test_tabs { BrowserTab, css }

// This is a house's transform, which places a square that's 100 wide.
pub data Square { cos: F64, sin: F64, x: F64, y: F64 }

pub fn numbers_in(tab: BrowserTab, selector: Str, name: Str) -> List<F64> {
  var text = tab.attribute(css(selector), name) else panic("{selector} has no {name}")
  for mark in ["matrix(", "translate(", "rotate(", ")", "M", "Q", "z"] {
    text = text.replace(mark, " ")
  }

  text.split(' ').list().filter_map(word => word.to_float())
}

pub fn squares(tab: BrowserTab) -> List<Square> {
  List.filled_by(tab.count(css(".house")), i => {
    matrix = numbers_in(tab, ".house:nth-child({i + 1})", "transform")
    Square { cos: matrix[0], sin: matrix[1], x: matrix[4], y: matrix[5] }
  })
}

pub fn Square.tiles(self) -> F64 { (@cos * @cos + @sin * @sin) * 10_000.0 }

pub fn Square.extent(self, x: F64, y: F64) -> F64 {
  50.0 * ((@cos * x + @sin * y).abs() + (@cos * y - @sin * x).abs())
}

// This is in degrees clockwise from upright.
pub fn Square.heading(self) -> F64 { @sin.atan2(@cos).to_degrees() }

// The house that has the middle of a side wall at this spot.
fn door_at(drawn: [Square], x: F64, y: F64) -> Int? {
  drawn.find_where(square => [-50.0, 50.0].any(wall => {
    (square.x + wall * square.cos - x).hypot(square.y + wall * square.sin - y) < 0.01
  }))
}

// The two houses that a footbridge is drawn to join, or none if it ends in the air.
pub fn ends_of(tab: BrowserTab, bridge: Str) -> (Int, Int)? {
  (drawn, deck) = (squares(tab), numbers_in(tab, "{bridge} .deck", "d"))
  (try door_at(drawn, deck[0], deck[1]), try door_at(drawn, deck[4], deck[5]))
}

// The sign that a house's or a plot's control wears, going by its path.
pub fn sign_on(tab: BrowserTab, control: Str) -> Text {
  match tab.attribute(css("{control} .sign"), "d") else "" {
    "M-9-70h18M0-79v18" => "+"
    "M-6-76l12 12m0-12l-12 12" => "×"
    else => panic("{control} wears neither sign")
  }
}

// Reads the drawing back from its attributes, for the picture's tests.
import test_tabs { BrowserTab, css }

// This is a house's transform, which places a square that's 100 wide.
pub data Square { cos: F64, sin: F64, x: F64, y: F64 }

pub fn numbers_in(tab: BrowserTab, selector: Str, name: Str) -> List<F64> {
  var text = tab.attribute(css(selector), name) else panic("{selector} has no {name}")
  for mark in ["matrix(", "translate(", "rotate(", ")", "M", "Q", "z"] {
    text = text.replace(mark, " ")
  }

  text.split(' ').list().filter_map(word => word.to_float())
}

pub fn squares(tab: BrowserTab) -> List<Square> {
  List.filled_by(tab.count(css(".house")), i => {
    matrix = numbers_in(tab, ".house:nth-child({i + 1})", "transform")
    Square { cos: matrix[0], sin: matrix[1], x: matrix[4], y: matrix[5] }
  })
}

pub fn Square.tiles(self) -> F64 { (@cos * @cos + @sin * @sin) * 10_000.0 }

pub fn Square.extent(self, x: F64, y: F64) -> F64 {
  50.0 * ((@cos * x + @sin * y).abs() + (@cos * y - @sin * x).abs())
}

// A house's middle is rounded to a thousandth, so two that touch can seem to cross by about that.
pub fn Square.has_wall_between(self, other: Square) -> Bool {
  (x, y) = (@cos / @cos.hypot(@sin), @sin / @cos.hypot(@sin))
  [(x, y), (-y, x)].any(((u, v)) => {
    ((other.x - @x) * u + (other.y - @y) * v).abs() + 0.002 >= @extent(u, v) + other.extent(u, v)
  })
}

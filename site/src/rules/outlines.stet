// Exact geometry, on a grid of whole numbers where y points down. Houses touch at their corners and
// along their floors, so a test in floats couldn't tell touching from overlapping.
part lemmas/outlines

// This is a hundred times the width of the first house, and no branch can be half as long.
pub const grid_reach = 10_000_000

pub type Coordinate = Int where -grid_reach <= it <= grid_reach
pub data Point { x: Coordinate, y: Coordinate }

pub fn Point.nearest(x: F64, y: F64) -> Point { Point { x: on_grid(x), y: on_grid(y) } }

fn on_grid(number: F64) -> Coordinate {
  number.round().to_int(low: -grid_reach, high: grid_reach) else panic("a point is off the grid")
}

pub fn Point.halfway_to(self, other: Point) -> Point {
  Point { x: (@x + other.x) / 2, y: (@y + other.y) / 2 }
}

pub fn Point.distance_to(self, other: Point) -> F64 {
  (dx, dy) = (other.x - @x, other.y - @y)
  F64(dx * dx + dy * dy).sqrt()
}

// A convex shape, whose corners go clockwise. One with two corners is a line.
pub data Outline { corners: List<Point> } where corners.size >= 2

// This is positive if `point` is on the right of someone who walks from `from` to `to`.
pub fn side(from: Point, to: Point, point: Point) -> Int {
  (to.x - from.x) * (point.y - from.y) - (to.y - from.y) * (point.x - from.x)
}

// Edge `i` runs from corner `i` to the next one.
fn Outline.is_within_edge(self, i: Int, point: Point) -> Bool {
  require 0 <= i < @corners.size

  next = if i + 1 == @corners.size { 0 } else { i + 1 }
  side(@corners[i], @corners[next], point) > 0
}

// A point on the edge isn't inside.
pub fn Outline.contains(self, point: Point) -> Bool {
  every i in 0..@corners.size { @is_within_edge(i, point) }
}

pub spec fn overlap(a: Outline, b: Outline) -> Bool {
  any point: Point { a.contains(point) and b.contains(point) }
}

// Two convex shapes are apart if one of them has an edge that the other is wholly beyond.
pub fn are_apart(a: Outline, b: Outline) -> Bool {
  claim if result { not overlap(a, b) }

  a.shuts_out(b) or b.shuts_out(a)
}

// Whether the other is wholly on or beyond edge `i`.
pub spec fn Outline.has_beyond_edge(self, i: Int, other: Outline) -> Bool {
  0 <= i < @corners.size and every corner in other.corners { not @is_within_edge(i, corner) }
}

fn Outline.shuts_out(self, other: Outline) -> Bool {
  claim result == any i in 0..@corners.size { @has_beyond_edge(i, other) }
  claim if result { not overlap(self, other) }

  for i, from in @corners {
    to = @corners[if i + 1 == @corners.size { 0 } else { i + 1 }]
    if other.corners.all(corner => side(from, to, corner) <= 0) {
      prove every point: Point {
        if other.contains(point) { side(from, to, point) <= 0 }
      } by {
        inside_follows_corners(other, from, to, point)
      }

      return true
    }
  }

  false
}

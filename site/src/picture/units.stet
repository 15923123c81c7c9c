// The picture's units are coarser than the rules' grid. The first house is 100 of them wide.
import ../rules/frames { Frame }
import ../rules/outlines { Point }

pub const grid_per_unit = 1000.0

// An open house's control takes in this much of the air over it, in a house's own drawing, which is
// 100 wide. sites.stet draws that, and camera.stet leaves room for it.
pub const air_over_site = 80

pub data Spot { x: F64 = 0.0, y: F64 = 0.0 }
pub Spot is vector

pub fn Spot.new(point: Point) -> Spot { Spot { x: F64(point.x), y: F64(point.y) } / grid_per_unit }

// This is for a path or a transform.
pub fn Spot.pair(self) -> Text { "{@x} {@y}" }

// Each house is drawn 100 wide about the origin, and this transform puts that on its frame.
pub fn placement(frame: Frame) -> Text {
  (left, right) = (frame.left_foot(), frame.right_foot())
  (cos, sin) = (F64(right.x - left.x) / 100_000.0, F64(right.y - left.y) / 100_000.0)
  "matrix({cos} {sin} {0.0 - sin} {cos} {Spot(frame.middle()).pair()})"
}

// This transform turns part of a house's drawing back about `pivot`, so that it's always upright.
pub fn upright(frame: Frame, pivot: Spot) -> Text {
  floor = Spot(frame.right_foot()) - Spot(frame.left_foot())
  "rotate({0.0 - floor.y.atan2(floor.x).to_degrees()} {pivot.pair()})"
}

// Where a point of the grid is in a house's own drawing.
pub fn within(frame: Frame, point: Point) -> Spot {
  floor = Spot(frame.right_foot()) - Spot(frame.left_foot())
  offset = Spot(point) - Spot(frame.middle())
  along = Spot {
    x: offset.x * floor.x + offset.y * floor.y,
    y: offset.y * floor.x - offset.x * floor.y,
  }

  along * (100.0 / (floor.x * floor.x + floor.y * floor.y))
}

// Where one house stands: its square, and the peak of its roof if it has one.
import ./outlines { Outline, Point, are_apart, side }
import ./plots { Plot }

part lemmas/frames

// The first house is this wide, so a tile is 1,000 by 1,000.
pub const trunk_width = 100_000
const sapling_width = 70_000

// The corners start at the right eave, so that a peak can be added at the end.
pub type Frame { pub readonly outline: Outline } where 4 <= outline.corners.size <= 5
  // It's exactly square: each wall is the floor, turned a quarter turn toward the sky.
  claim is_square(@outline.corners)

spec fn is_square(corners: [Point]) -> Bool {
  [right_eave, right_foot, left_foot, left_eave, ..] = corners else return false
  wall = (right_foot.y - left_foot.y, left_foot.x - right_foot.x)
  (left_eave.x - left_foot.x, left_eave.y - left_foot.y) == wall
    and (right_eave.x - right_foot.x, right_eave.y - right_foot.y) == wall
}

pub spec fn Frame.stands_on(self, left: Point, right: Point) -> Bool {
  @left_foot() == left and @right_foot() == right
}

// The square that stands on this floor.
pub fn Frame.new(left: Point, right: Point) -> Frame {
  claim result.stands_on(left, right) and result.peak() is none

  (up_x, up_y) = (right.y - left.y, left.x - right.x)
  left_eave = Point { x: left.x + up_x, y: left.y + up_y }
  right_eave = Point { x: right.x + up_x, y: right.y + up_y }
  Frame { outline: Outline { corners: [right_eave, right, left, left_eave] } }
}

// The first house stands in the middle of the ground, where y is 0.
pub fn Frame.trunk() -> Frame {
  Frame(Point { x: -trunk_width / 2, y: 0 }, Point { x: trunk_width / 2, y: 0 })
}

pub fn Frame.sapling(plot: Plot) -> Frame {
  middle = plot.offset * trunk_width / 100
  Frame(
    Point { x: middle - sapling_width / 2, y: 0 },
    Point { x: middle + sapling_width / 2, y: 0 },
  )
}

pub fn Frame.right_eave(self) -> Point { @outline.corners[0] }
pub fn Frame.right_foot(self) -> Point { @outline.corners[1] }
pub fn Frame.left_foot(self) -> Point { @outline.corners[2] }
pub fn Frame.left_eave(self) -> Point { @outline.corners[3] }
pub fn Frame.peak(self) -> Point? { @outline.corners.get(4) }

pub fn Frame.middle(self) -> Point { @left_foot().halfway_to(@right_eave()) }
pub fn Frame.width(self) -> F64 { @left_foot().distance_to(@right_foot()) }
pub fn Frame.is_above_ground(self) -> Bool { @outline.corners.all(corner => corner.y <= 0) }

fn Frame.has_in_square(self, point: Point) -> Bool {
  side(@left_foot(), @left_eave(), point) > 0
    and side(@left_eave(), @right_eave(), point) > 0
    and side(@right_eave(), @right_foot(), point) > 0
    and side(@right_foot(), @left_foot(), point) > 0
}

spec fn Frame.has_in_attic(self, point: Point) -> Bool {
  peak = @peak() else return false
  side(@left_eave(), peak, point) > 0
    and side(peak, @right_eave(), point) > 0
    and side(@right_eave(), @left_eave(), point) >= 0
}

// Whether a point is inside this house as the player sees it, whatever its outline may say.
pub spec fn Frame.covers(self, point: Point) -> Bool {
  @has_in_square(point) or @has_in_attic(point)
}

// Whether the outline really encloses the house. A wild enough wind would shrink a house to
// nothing, or fold its peak below its eaves, and then a test of outlines could miss an overlap.
pub fn Frame.is_sound(self) -> Bool {
  claim if result { @covers(@middle()) }
  claim every point: Point {
    if result and @covers(point) { @outline.contains(point) }
  } by {
    outline_encloses(self, point)
  }

  @has_in_square(@middle()) and @has_peak_between_walls()
}

fn Frame.has_peak_between_walls(self) -> Bool {
  peak = @peak() else return true
  side(@left_eave(), @right_eave(), peak) < 0
    and side(@left_foot(), @left_eave(), peak) > 0
    and side(@right_eave(), @right_foot(), peak) > 0
}

// The peak is on the half circle over the eaves, which makes it a right angle.
fn peak_over(left: Point, right: Point, left_angle: F64) -> Point {
  (cos, sin) = (left_angle.to_radians().cos(), left_angle.to_radians().sin())
  (dx, dy) = (F64(right.x - left.x), F64(right.y - left.y))
  Point.nearest(
    F64(left.x) + cos * (dx * cos + dy * sin),
    F64(left.y) + cos * (dy * cos - dx * sin),
  )
}

pub spec fn Frame.is_pitched_at(self, left_angle: F64) -> Bool {
  opaque
  @peak() == peak_over(@left_eave(), @right_eave(), left_angle)
}

// Whether this house's two slopes are the floors of those two.
pub spec fn Frame.carries(self, left: Frame, right: Frame) -> Bool {
  peak = @peak() else return false
  left.stands_on(@left_eave(), peak) and right.stands_on(peak, @right_eave())
}

// Whether `parts` is that house with a roof at this angle, and the bare houses on its two slopes.
pub spec fn is_raised(bare: Frame, left_angle: F64, parts: (Frame, Frame, Frame)) -> Bool {
  (roofed, left, right) = parts
  roofed.stands_on(bare.left_foot(), bare.right_foot())
    and roofed.is_pitched_at(left_angle)
    and roofed.carries(left, right)
    and left.peak() is none
    and right.peak() is none
}

// Adds a roof that has this many degrees at its left corner, and returns the squares on its left
// and right slopes.
pub fn Frame.raise_roof(edit self, left_angle: F64) -> (Frame, Frame) {
  require @peak() is none
  claim is_raised(old self, left_angle, (self, result.0, result.1))

  (left, right) = (@left_eave(), @right_eave())
  peak = peak_over(left, right, left_angle)
  @outline.corners.push(peak)
  (Frame(left, peak), Frame(peak, right))
}

// Why a sound frame's outline takes in all of its square and its attic, and why the two houses on
// its roof are apart.
part of frames

// These measure a point from the house's left eave, along the eaves and up from them. Like `side`,
// they're multiplied by the house's width.
spec fn Frame.across(self, point: Point) -> Int { side(@left_foot(), @left_eave(), point) }
spec fn Frame.rise(self, point: Point) -> Int { -side(@left_eave(), @right_eave(), point) }

proof fn outline_encloses(frame: Frame, point: Point) {
  require frame.has_peak_between_walls() and frame.covers(point)
  claim frame.outline.contains(point)

  if frame.peak() is some(peak) {
    width = frame.across(frame.right_eave())
    (x, y) = (frame.across(point), frame.rise(point))
    (peak_x, peak_y) = (frame.across(peak), frame.rise(peak))
    measure_edges(frame, peak, point)
    measure_edges(frame, peak, peak)
    slope_meets_wall(width, side(frame.left_eave(), peak, point), (x, y), (peak_x, peak_y))
    slope_meets_wall(
      width,
      side(peak, frame.right_eave(), point),
      (width - x, y),
      (width - peak_x, peak_y),
    )
  }
}

// Which side of each edge a point is on, in the house's own measures.
proof fn measure_edges(frame: Frame, peak: Point, point: Point) {
  spec width = frame.across(frame.right_eave())
  claim side(frame.right_eave(), frame.right_foot(), point) == width - frame.across(point)
  claim side(frame.right_foot(), frame.left_foot(), point) == width + frame.rise(point)
  claim side(frame.right_eave(), frame.left_eave(), point) == frame.rise(point)
  claim width * side(frame.left_eave(), peak, point)
    == frame.across(point) * frame.rise(peak) - frame.rise(point) * frame.across(peak)
  claim width * side(peak, frame.right_eave(), point)
    == (width - frame.across(point)) * frame.rise(peak)
      - frame.rise(point) * (width - frame.across(peak))
}

// Below the eaves, what's within a wall is within its slope. Above them, it's the other way round.
proof fn slope_meets_wall(width: Int, slope_side: Int, point: (Int, Int), peak: (Int, Int)) {
  require width > 0 and peak.0 > 0 and peak.1 > 0
  require width * slope_side == point.0 * peak.1 - point.1 * peak.0
  claim if point.1 <= 0 and point.0 > 0 { slope_side > 0 }
  claim if point.1 >= 0 and slope_side > 0 { point.0 > 0 }
}

// The two houses on a sound roof can't run into each other, or into the house below.
pub proof fn roof_keeps_houses_apart(roofed: Frame, left: Frame, right: Frame) {
  require roofed.is_sound() and roofed.carries(left, right)
  require left.peak() is none and right.peak() is none
  claim are_apart(roofed.outline, left.outline) and are_apart(roofed.outline, right.outline)
  claim are_apart(left.outline, right.outline)

  // Each is beyond its own slope.
  prove roofed.outline.has_beyond_edge(3, left.outline) by { house_is_over_its_floor(left) }
  prove roofed.outline.has_beyond_edge(4, right.outline) by { house_is_over_its_floor(right) }

  houses_lean_apart(left, right)
}

spec fn Frame.is_beyond(self, from: Point, to: Point) -> Bool {
  side(from, to, @left_foot()) <= 0
    and side(from, to, @right_foot()) <= 0
    and side(from, to, @left_eave()) <= 0
    and side(from, to, @right_eave()) <= 0
}

proof fn house_is_over_its_floor(frame: Frame) {
  claim frame.is_beyond(frame.left_foot(), frame.right_foot())
}

proof fn houses_lean_apart(left: Frame, right: Frame) {
  require left.right_foot() == right.left_foot() and right.peak() is none
  require side(left.left_foot(), right.right_foot(), left.right_foot()) < 0
  claim are_apart(left.outline, right.outline)

  // Rounding leaves the peak a little blunt or a little sharp. So the right house is beyond either
  // the left one's wall or its floor.
  if side(left.right_eave(), left.right_foot(), right.right_foot()) <= 0 {
    prove right.is_beyond(left.right_eave(), left.right_foot())
    prove left.outline.has_beyond_edge(0, right.outline)
  } else {
    prove right.is_beyond(left.right_foot(), left.left_foot())
    prove left.outline.has_beyond_edge(1, right.outline)
  }
}

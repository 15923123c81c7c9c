// Why a sound frame's outline takes in all of its square and its attic.
part of frames

// These measure a point from the house's left eave, along the eaves and up from them. Like `side`,
// they're multiplied by the house's width.
spec fn Frame.across(self, point: Point) -> Int { side(@left_foot(), @left_eave(), point) }
spec fn Frame.rise(self, point: Point) -> Int { -side(@left_eave(), @right_eave(), point) }

proof fn outline_encloses(frame: Frame, point: Point) {
  require frame.has_peak_between_walls() and frame.covers(point)
  claim frame.outline.contains(point)

  if frame.peak() is some(peak) {
    width = frame.across(frame.right_eave())
    (x, y) = (frame.across(point), frame.rise(point))
    (peak_x, peak_y) = (frame.across(peak), frame.rise(peak))
    measure_edges(frame, peak, point)
    measure_edges(frame, peak, peak)
    slope_meets_wall(width, side(frame.left_eave(), peak, point), (x, y), (peak_x, peak_y))
    slope_meets_wall(
      width,
      side(peak, frame.right_eave(), point),
      (width - x, y),
      (width - peak_x, peak_y),
    )
  }
}

// Which side of each edge a point is on, in the house's own measures.
proof fn measure_edges(frame: Frame, peak: Point, point: Point) {
  spec width = frame.across(frame.right_eave())
  claim side(frame.right_eave(), frame.right_foot(), point) == width - frame.across(point)
  claim side(frame.right_foot(), frame.left_foot(), point) == width + frame.rise(point)
  claim side(frame.right_eave(), frame.left_eave(), point) == frame.rise(point)
  claim width * side(frame.left_eave(), peak, point)
    == frame.across(point) * frame.rise(peak) - frame.rise(point) * frame.across(peak)
  claim width * side(peak, frame.right_eave(), point)
    == (width - frame.across(point)) * frame.rise(peak)
      - frame.rise(point) * (width - frame.across(peak))
}

// Below the eaves, what's within a wall is within its slope. Above them, it's the other way round.
proof fn slope_meets_wall(width: Int, slope_side: Int, point: (Int, Int), peak: (Int, Int)) {
  require width > 0 and peak.0 > 0 and peak.1 > 0
  require width * slope_side == point.0 * peak.1 - point.1 * peak.0
  claim if point.1 <= 0 and point.0 > 0 { slope_side > 0 }
  claim if point.1 >= 0 and slope_side > 0 { point.0 > 0 }
}

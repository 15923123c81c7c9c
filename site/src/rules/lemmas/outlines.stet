// Why it's enough to test the corners of an outline.
part of outlines

// If no corner is on the right of a line, then nothing inside is.
proof fn inside_follows_corners(outline: Outline, from: Point, to: Point, point: Point) {
  require every corner in outline.corners { side(from, to, corner) <= 0 }
  claim if outline.contains(point) { side(from, to, point) <= 0 }

  if outline.contains(point) { search_fan(outline, from, to, point, 1) }
}

// An outline is a fan of triangles round its first corner, and the point is in the one that starts
// at corner `i`, or in a later one.
proof fn search_fan(outline: Outline, from: Point, to: Point, point: Point, i: Int) {
  require every corner in outline.corners { side(from, to, corner) <= 0 }
  require outline.contains(point)
  require 1 <= i < outline.corners.size and side(outline.corners[0], outline.corners[i], point) > 0
  claim side(from, to, point) <= 0
  decreases outline.corners.size - i

  corners = outline.corners
  if side(corners[0], corners[i + 1], point) > 0 {
    search_fan(outline, from, to, point, i + 1)
  } else {
    triangle_follows_corners(corners[0], corners[i], corners[i + 1], from, to, point)
  }
}

// A point in a triangle is a weighted mean of its corners, and so is its distance from any line.
proof fn triangle_follows_corners(
  a: Point,
  b: Point,
  c: Point,
  from: Point,
  to: Point,
  point: Point,
) {
  require side(a, b, point) > 0 and side(b, c, point) > 0 and side(a, c, point) <= 0
  require side(from, to, a) <= 0 and side(from, to, b) <= 0 and side(from, to, c) <= 0
  claim side(from, to, point) <= 0

  weights = (side(b, c, point), -side(a, c, point), side(a, b, point))
  distances = (side(from, to, a), side(from, to, b), side(from, to, c))
  mean_is_not_positive(weights, distances, side(from, to, point))
}

proof fn mean_is_not_positive(weights: (Int, Int, Int), values: (Int, Int, Int), mean: Int) {
  require weights.0 > 0 and weights.1 >= 0 and weights.2 > 0
  require values.0 <= 0 and values.1 <= 0 and values.2 <= 0
  require (weights.0 + weights.1 + weights.2) * mean
    == weights.0 * values.0 + weights.1 * values.1 + weights.2 * values.2
  claim mean <= 0
}

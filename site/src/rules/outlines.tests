fn outline(corners: [(Int, Int)]) -> Outline {
  Outline { corners: corners.map(((x, y)) => Point { x, y }) }
}

fn square(x: Int, y: Int, width: Int) -> Outline {
  outline([(x, y), (x + width, y), (x + width, y + width), (x, y + width)])
}

test "upright squares are apart just when their ranges are" {
  (x, y, width) = (each(-4..6), each(-4..6), each(1, 4, 9))
  is_beside = x >= 4 or x + width <= 0 or y >= 4 or y + width <= 0
  expect are_apart(square(0, 0, 4), square(x, y, width)) == is_beside
}

test "a diamond can touch a square's corner, but not cover it" {
  diamond = outline([(10, 0), (20, 10), (10, 20), (0, 10)])
  expect are_apart(square(0, 0, 5), diamond) and are_apart(diamond, square(0, 0, 5))
  expect not are_apart(square(0, 0, 6), diamond)
}

test "a line can't cross a square, even with both ends outside it" {
  expect not are_apart(outline([(-5, 2), (9, 3)]), square(0, 0, 4))
  expect are_apart(outline([(-5, 2), (2, -5)]), square(0, 0, 4))
}

expect square(0, 0, 4).contains(Point { x: 1, y: 3 })
expect not square(0, 0, 4).contains(Point { x: 0, y: 3 })

test "each share is the one that Pythagoras gives for its pitch" (shape: Shape) {
  slope = F64(shape.pitch).to_radians().cos()
  expect F64(shape.share) == (slope * slope * 10_000.0).round()
}

expect Roof { shape: :saltbox }.split(10_000) == (7500, 2500)
expect Roof { shape: :gable }.split(625) == (313, 312)
expect Roof { shape: :saltbox }.turns() == (-30, 60)
expect Roof { shape: :saltbox, is_flipped: true }.turns() == (30, -60)

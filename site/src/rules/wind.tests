test "no breeze is as strong as the gales" (milliseconds: u32) {
  expect 0.39 < breeze(F64(milliseconds) / 1000.0).strength <= 1.0
}

// What's proved of the gales would still be true if they were feeble, or all blew one way.
test "the sixteen gales are stronger than any breeze, and go evenly through a swing" {
  expect gales.size == 16
  for i, gale in gales {
    expect gale.strength > 1.0 and gale.phase.to_degrees().is_near(22.5 * F64(i), 0.001)
  }
}

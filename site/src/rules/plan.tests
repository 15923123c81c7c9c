test "two roofs make five houses" {
  var plan = Plan()
  plan.add_roof(0, Roof { shape: :saltbox })
  plan.add_roof(2, Roof { shape: :lean_to, is_flipped: true })
  expect plan.houses.map(house => Int(house.allowance)) == [10_000, 7500, 2500, 2208, 292]
  expect plan.houses.map(house => house.heading) == [0, -30, 60, 80, -10]
  expect [-1, 0, 1, 2, 3, 4, 5].filter(site => plan.is_open(site)) == [1, 3, 4]
}

test "a tilt is measured the short way round" {
  tilts = [0, -30, 180, 200, -270, 365].map(heading => House { allowance: 1, heading }.tilt())
  expect tilts == [0, 30, 180, 160, 90, 5]
}

test "a sapling takes the next number, and its tiles stay on its own tree" {
  var plan = Plan()
  plan.add_sapling(:near_left)
  plan.add_roof(0, Roof { shape: :gable })
  plan.add_roof(1, Roof { shape: :cottage, is_flipped: true })
  expect plan.houses.map(house => Int(house.allowance)) == [10_000, 4900, 5000, 5000, 2875, 2025]
  expect plan.houses.map(house => house.heading) == [0, 0, -45, 45, 40, -50]
  expect [0, 1, 2, 3, 4, 5].filter(i => plan.houses[i].plot == :near_left) == [1, 4, 5]
  expect Plot.all.filter(plot => plan.is_planted(plot)) == [:near_left]
}

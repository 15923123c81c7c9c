import ./outlines { Point }
import ./plots { Plot }
import ./roofs { Roof }
import ./wind { breeze }

// Builds without looking for collisions.
fn careless_plan(steps: [(u8, Roof)]) -> Plan {
  var plan = Plan()
  for (choice, roof) in steps {
    site = Int(choice) % plan.houses.size
    if plan.is_open(site) and plan.houses[site].allowance >= 500 { plan.add_roof(site, roof) }
  }

  plan
}

test "a gable's peak is half a house above its eaves" {
  frames = lay_out(careless_plan([(0, Roof { shape: :gable })]), Wind {})
  expect frames[0].peak() == Point { x: 0, y: -150_000 }
  expect frames[1].middle() == Point { x: -50_000, y: -150_000 }
  expect frames[2].middle() == Point { x: 50_000, y: -150_000 }
}

test "in still air, each square has its house's area and heading" (steps: List<(u8, Roof)>) {
  plan = careless_plan(steps)
  for i, frame in lay_out(plan, Wind {}) {
    (left, right) = (frame.left_foot(), frame.right_foot())
    heading = F64(right.y - left.y).atan2(F64(right.x - left.x))
    expect (heading - F64(plan.houses[i].heading).to_radians()).cos() > 0.999_999
    expect ((frame.width() / 1000.0).powi(2) - F64(plan.houses[i].allowance)).abs() < 3.0
  }
}

// A frame whose corners went the wrong way round would have no inside, and so could never overlap.
test "each frame has its middle inside it" (steps: List<(u8, Roof)>, seconds: u16) {
  frames = lay_out(careless_plan(steps), breeze(F64(seconds) / 7.0))
  expect frames.all(frame => frame.outline.contains(frame.middle()))
}

// This wind turns the roof's left corner to 90°. The edge that's left with no length has nothing on
// its right, so a test of outlines alone would find the house apart from anything, even itself.
test "a house that's blown down to nothing has no pose" {
  plan = careless_plan([(0, Roof { shape: :gable })])
  storm = Wind { strength: 45.0 / 0.55, phase: 90.0.to_radians() }
  frames = lay_out(plan, storm)
  expect frames[1].width() == 0.0 and are_apart(frames[0].outline, frames[0].outline)
  expect Pose.in_wind(plan, storm) is none
}

// This wind turns the roof's left corner to 100°, which puts the peak inside the house below.
test "a roof that's blown inside out has no pose" {
  plan = careless_plan([(0, Roof { shape: :gable })])
  storm = Wind { strength: each(100.0, -100.0), phase: 1.57 }
  frames = lay_out(plan, storm)
  expect frames[0].peak() is some(peak) and Frame.trunk().outline.contains(peak)
  expect Pose.in_wind(plan, storm) is none
}

test "the squares on a roof add up to the one below in any breeze" (roof: Roof, seconds: u16) {
  frames = lay_out(careless_plan([(0, roof)]), breeze(F64(seconds) / 7.0))
  tiles = frames.map(frame => (frame.width() / 1000.0).powi(2))
  expect (tiles[1] + tiles[2] - tiles[0]).abs() < 0.2
}

test "a full tree of gables has room for three levels, but not for five" {
  var plan = Plan()
  for site in 0..7 { plan.add_roof(site, Roof { shape: :gable }) }
  expect Pose.in_wind(plan, Wind {}) is not none
  for site in 7..31 { plan.add_roof(site, Roof { shape: :gable }) }
  expect Pose.in_wind(plan, Wind {}) is none
}

test "each sapling stands level on its plot, 0.7 as wide as the first house, in any wind" (
  seconds: u16,
) {
  var plan = Plan()
  for plot in Plot.all { plan.add_sapling(plot) }
  plan.add_roof(2, Roof { shape: :gable })
  frames = lay_out(plan, breeze(F64(seconds) / 7.0))
  for i, middle in [-350_000, -200_000, 200_000, 350_000] {
    expect frames[i + 1].left_foot() == Point { x: middle - 35_000, y: 0 }
    expect frames[i + 1].right_eave() == Point { x: middle + 35_000, y: -70_000 }
  }
}

// Why it's enough to test only the parts that a roof or a sapling adds.
part of tree

proof fn growth_stays_clear(
  plan: Plan,
  before: [Frame],
  site: Int,
  roof: Roof,
  grown: Plan,
  after: [Frame],
  wind: Wind,
) {
  require grown.has_grown_from(plan, site, roof)
  require is_layout(before, plan, wind) and is_layout(after, grown, wind)
  require stand_clear(before)
    and can_raise(before, site, wind.bend(roof, plan.houses[site].allowance))
  claim stand_clear(after) and stay_put(before, after)

  // The older houses stay just as they were, apart from the one that gets a peak.
  prove every house in 0..before.size {
    after[house].stands_on(before[house].left_foot(), before[house].right_foot())
  } by {
    floor_stays_put(plan, before, site, roof, grown, after, wind, house)
  }

  prove every house in 0..before.size { house == site or after[house] == before[house] }

  // The rest are the three pieces that were tested.
  left = after[before.size + Int(roof.is_flipped)]
  right = after[before.size + Int(not roof.is_flipped)]
  prove left.peak() is none and right.peak() is none
  prove is_raised(
    before[site],
    wind.bend(roof, plan.houses[site].allowance),
    (after[site], left, right),
  )
  frames.roof_keeps_houses_apart(after[site], left, right)
  parts_make_whole(before, site, after)
}

proof fn parts_make_whole(before: [Frame], site: Int, after: [Frame]) {
  require 0 <= site < before.size and after.size == before.size + 2 and stand_clear(before)
  require every house in 0..before.size { house == site or after[house] == before[house] }
  require fits_among(after[site], before, site)
  require fits_among(after[before.size], before, site)
    and fits_among(after[before.size + 1], before, site)
  require are_apart(after[site].outline, after[before.size].outline)
  require are_apart(after[site].outline, after[before.size + 1].outline)
  require are_apart(after[before.size].outline, after[before.size + 1].outline)
  claim stand_clear(after)

  prove every i in 0..after.size { after[i].is_sound() and after[i].is_above_ground() }
  prove every later in 0..after.size {
    every earlier in 0..later { are_apart(after[earlier].outline, after[later].outline) }
  } by {
    apart_both_ways(after[earlier], after[later])
    if later < before.size {
      prove are_apart(before[earlier].outline, before[later].outline)
    }
  }
}

proof fn apart_both_ways(a: Frame, b: Frame) {
  claim are_apart(a.outline, b.outline) == are_apart(b.outline, a.outline)
}

// A new roof moves no older house, since it doesn't move that house's parent.
proof fn floor_stays_put(
  plan: Plan,
  before: [Frame],
  site: Int,
  roof: Roof,
  grown: Plan,
  after: [Frame],
  wind: Wind,
  house: Int,
) {
  require grown.has_grown_from(plan, site, roof)
  require is_layout(before, plan, wind) and is_layout(after, grown, wind)
  require 0 <= house < before.size
  claim after[house].stands_on(before[house].left_foot(), before[house].right_foot())
  decreases house

  if plan.houses[house].parent is some(parent) {
    floor_stays_put(plan, before, site, roof, grown, after, wind, parent)
  }
}

proof fn planting_stays_clear(
  plan: Plan,
  before: [Frame],
  plot: Plot,
  planted: Plan,
  after: [Frame],
  wind: Wind,
) {
  require planted.has_sprouted_from(plan, plot)
  require is_layout(before, plan, wind) and is_layout(after, planted, wind)
  require stand_clear(before) and is_clear_of(Frame.sapling(plot), before)
  claim stand_clear(after) and stay_put(before, after)

  prove every house in 0..before.size { after[house] == before[house] } by {
    sapling_moves_nothing(plan, before, plot, planted, after, wind, house)
  }

  prove after[before.size] == Frame.sapling(plot)
  prove Frame.sapling(plot).is_sound() and Frame.sapling(plot).is_above_ground() by { cases plot }
  prove every later in 0..after.size {
    every earlier in 0..later { are_apart(after[earlier].outline, after[later].outline) }
  } by {
    apart_both_ways(after[earlier], after[later])
    if later < before.size {
      prove are_apart(before[earlier].outline, before[later].outline)
    }
  }
}

proof fn sapling_moves_nothing(
  plan: Plan,
  before: [Frame],
  plot: Plot,
  planted: Plan,
  after: [Frame],
  wind: Wind,
  house: Int,
) {
  require planted.has_sprouted_from(plan, plot)
  require is_layout(before, plan, wind) and is_layout(after, planted, wind)
  require 0 <= house < before.size
  claim after[house] == before[house]
  decreases house

  if plan.houses[house].parent is some(parent) {
    sapling_moves_nothing(plan, before, plot, planted, after, wind, parent)
  }

  prove after[house].stands_on(before[house].left_foot(), before[house].right_foot())
}

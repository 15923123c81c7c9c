// The growing tree and its saplings, and where a roof or a sapling may go. They all sway in one
// wind and block each other, so a Tree holds the whole town's houses.
import ./frames { Frame, is_raised }
import ./outlines { are_apart }
import ./plan { Plan }
import ./plots { Plot }
import ./poses { Pose, is_layout, lay_out, stand_clear }
import ./roofs { Roof }
import ./wind { Wind, gales }

part lemmas/tree

pub const smallest_allowance = 60

// Why a roof or a sapling can't go somewhere.
pub type Obstacle =
  | no_site
  | too_small
  | ground
  | collision(house: Int)
  | collision_in_wind(house: Int)

pub type Tree {
  pub readonly plan: Plan,
  pub readonly still: Pose,
  // These are the houses' frames in each of the gales.
  pub readonly bent: Frozen<List<List<Frame>>>,
}
  claim every house in @plan.houses { house.allowance >= smallest_allowance }
  // The frames that are kept are never out of date.
  claim is_layout(@still.frames, @plan, Wind {})
  claim @bent.size == gales.size and every i, gale in gales { is_layout(@bent[i], @plan, gale) }
  // No house is in the ground or in another, in still air or in any of the gales.
  claim stand_clear(@still.frames) and every frames in @bent { stand_clear(frames) }

pub fn Tree.new() -> Tree {
  Tree { plan: Plan(), still: Pose(), bent: bend_in_gales(Plan()) }
}

fn bend_in_gales(plan: Plan) -> Frozen<List<List<Frame>>> {
  claim result.size == gales.size and every i, gale in gales { is_layout(result[i], plan, gale) }

  Frozen.of(gales.map(gale => lay_out(plan, gale)))
}

pub fn Tree.open_sites(self) -> List<Int> {
  List.filled_by(@plan.houses.size, i => Int(i)).filter(site => @plan.is_open(site))
}

pub fn Tree.roof_obstacle(self, site: Int, roof: Roof) -> Obstacle? {
  claim if result is none {
    @plan.is_open(site)
      and roof.split(@plan.houses[site].allowance).1 >= smallest_allowance
      and can_raise(@still.frames, site, Wind {}.bend(roof, @plan.houses[site].allowance))
      and every i, gale in gales {
        can_raise(@bent[i], site, gale.bend(roof, @plan.houses[site].allowance))
      }
  }

  if not @plan.is_open(site) { return :no_site }
  allowance = @plan.houses[site].allowance
  if roof.split(allowance).1 < smallest_allowance { return :too_small }
  if obstacle_among(@still.frames, site, Wind {}.bend(roof, allowance)) is some(found) {
    return found
  }

  for i, gale in gales {
    found = obstacle_among(@bent[i], site, gale.bend(roof, allowance)) else continue
    return if found is :collision(house) { :collision_in_wind(house) } else { found }
  }

  none
}

spec fn fits_among(added: Frame, frames: [Frame], site: Int) -> Bool {
  added.is_sound()
    and added.is_above_ground()
    and every house, frame in frames { house == site or are_apart(added.outline, frame.outline) }
}

// Whether a roof at this angle, and the two houses on it, would be clear of everything else.
spec fn can_raise(frames: [Frame], site: Int, left_angle: F64) -> Bool {
  bare = frames.get(site) else return false
  every parts: (Frame, Frame, Frame) {
    if is_raised(bare, left_angle, parts) {
      fits_among(parts.0, frames, site)
        and fits_among(parts.1, frames, site)
        and fits_among(parts.2, frames, site)
    }
  }
}

fn obstacle_among(frames: [Frame], site: Int, left_angle: F64) -> Obstacle? {
  claim if result is none { can_raise(frames, site, left_angle) }

  var roofed = copy frames[site]
  (left, right) = roofed.raise_roof(left_angle)
  added = [roofed, left, right]
  if not added.all(piece => piece.is_above_ground()) { return :ground }
  if not added.all(piece => piece.is_sound()) { return :too_small }
  for house, frame in frames {
    if house != site and added.any(piece => not are_apart(piece.outline, frame.outline)) {
      return :collision(house)
    }
  }

  prove every piece in added { fits_among(piece, frames, site) }
  prove every parts: (Frame, Frame, Frame) {
    if is_raised(frames[site], left_angle, parts) { parts == (added[0], added[1], added[2]) }
  }

  none
}

// Whether each older house is still where it was.
pub spec fn stay_put(before: [Frame], after: [Frame]) -> Bool {
  opaque
  before.size <= after.size and every i, frame in before { after[i].middle() == frame.middle() }
}

// Fails with the Obstacle, if there is one.
pub fn Tree.grow(edit self, site: Int, roof: Roof) {
  claim succeeds == ((old self).roof_obstacle(site, roof) is none)
  claim if fails { identical(self, old self) }
  claim if succeeds { @plan.has_grown_from(old @plan, site, roof) }
  claim @plan.saplings() == (old @plan).saplings() and stay_put(old @still.frames, @still.frames)

  if @roof_obstacle(site, roof) is some(found) { fail found }
  var plan = @plan
  plan.add_roof(site, roof)
  bent = bend_in_gales(plan)
  pose = Pose.in_wind(plan, Wind {})

  // `roof_obstacle` looked only at what the roof adds, but that's enough for the whole tree.
  prove pose is some(grown)
      and stand_clear(grown.frames)
      and stay_put(@still.frames, grown.frames) by {
    growth_stays_clear(@plan, @still.frames, site, roof, plan, lay_out(plan, Wind {}), Wind {})
  }

  prove every i in 0..gales.size { stand_clear(bent[i]) } by {
    prove plan.has_grown_from(@plan, site, roof)
    growth_stays_clear(@plan, @bent[i], site, roof, plan, bent[i], gales[i])
  }

  still = pose else never
  self = Tree { plan, still, bent }
}

pub fn Tree.open_plots(self) -> List<Plot> { Plot.all.filter(plot => not @plan.is_planted(plot)) }

spec fn is_clear_of(added: Frame, frames: [Frame]) -> Bool {
  every frame in frames { are_apart(added.outline, frame.outline) }
}

fn house_in_way(added: Frame, frames: [Frame]) -> Int? {
  claim (result is none) == is_clear_of(added, frames)

  frames.find_where(frame => not are_apart(added.outline, frame.outline))
}

pub fn Tree.sapling_obstacle(self, plot: Plot) -> Obstacle? {
  claim (result is none)
    == (not @plan.is_planted(plot)
      and is_clear_of(Frame.sapling(plot), @still.frames)
      and every frames in @bent { is_clear_of(Frame.sapling(plot), frames) })

  if @plan.is_planted(plot) { return :no_site }
  sapling = Frame.sapling(plot)
  if house_in_way(sapling, @still.frames) is some(house) { return :collision(house) }
  for frames in @bent {
    if house_in_way(sapling, frames) is some(house) { return :collision_in_wind(house) }
  }

  none
}

// Fails with the Obstacle, if there is one.
pub fn Tree.plant(edit self, plot: Plot) {
  claim succeeds == ((old self).sapling_obstacle(plot) is none)
  claim if fails { identical(self, old self) }
  claim if succeeds { @plan.has_sprouted_from(old @plan, plot) }
  claim if succeeds { @plan.saplings() == (old @plan).saplings() + 1 }
  claim stay_put(old @still.frames, @still.frames)

  if @sapling_obstacle(plot) is some(found) { fail found }
  var plan = @plan
  plan.add_sapling(plot)
  bent = bend_in_gales(plan)
  pose = Pose.in_wind(plan, Wind {})

  prove pose is some(planted)
      and stand_clear(planted.frames)
      and stay_put(@still.frames, planted.frames) by {
    planting_stays_clear(@plan, @still.frames, plot, plan, lay_out(plan, Wind {}), Wind {})
  }

  prove every i in 0..gales.size { stand_clear(bent[i]) } by {
    planting_stays_clear(@plan, @bent[i], plot, plan, bent[i], gales[i])
  }

  still = pose else never
  self = Tree { plan, still, bent }
}

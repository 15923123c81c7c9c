// The growing tree, and where a roof may go on it.
import ./frames { Frame }
import ./outlines { are_apart }
import ./plan { Plan }
import ./poses { Pose, follow_plan, lay_out }
import ./roofs { Roof }
import ./wind { Wind, gales }

pub const smallest_allowance = 60

// Why a roof can't go somewhere.
pub type Obstacle =
  | no_site
  | too_small
  | ground
  | collision(house: Int)
  | collision_in_wind(house: Int)

pub type Tree {
  pub readonly plan: Plan,
  pub readonly still: Pose,
  bent: Frozen<List<List<Frame>>>,  // These are the houses' frames in each of the gales.
}
  claim every house in @plan.houses { house.allowance >= smallest_allowance }
  claim follow_plan(@still.frames, @plan)

pub fn Tree.new() -> Tree {
  Tree { plan: Plan(), still: Pose(), bent: bend_in_gales(Plan()) }
}

fn bend_in_gales(plan: Plan) -> Frozen<List<List<Frame>>> {
  Frozen.of(gales.map(gale => lay_out(plan, gale)))
}

pub fn Tree.open_sites(self) -> List<Int> {
  List.filled_by(@plan.houses.size, i => Int(i)).filter(site => @plan.is_open(site))
}

pub fn Tree.obstacle(self, site: Int, roof: Roof) -> Obstacle? {
  if not @plan.is_open(site) { return :no_site }
  allowance = @plan.houses[site].allowance
  if roof.split(allowance).1 < smallest_allowance { return :too_small }
  if obstacle_among(@still.frames, site, F64(roof.left_angle())) is some(found) { return found }

  for i, gale in gales {
    found = obstacle_among(@bent[i], site, gale.bend(roof, allowance)) else continue
    return if found is :collision(house) { :collision_in_wind(house) } else { found }
  }

  none
}

fn obstacle_among(frames: [Frame], site: Int, left_angle: F64) -> Obstacle? {
  var roofed = copy frames[site]
  (left, right) = roofed.raise_roof(left_angle)
  if not (left.is_above_ground() and right.is_above_ground()) { return :ground }

  added = [roofed.outline, left.outline, right.outline]
  for house, frame in frames {
    if house != site and added.any(outline => not are_apart(outline, frame.outline)) {
      return :collision(house)
    }
  }

  none
}

// Fails with the Obstacle, if there is one.
pub fn Tree.grow(edit self, site: Int, roof: Roof) {
  claim succeeds == ((old self).obstacle(site, roof) is none)
  claim if fails { identical(self, old self) }
  claim if succeeds { @plan.has_grown_from(old @plan, site, roof) }

  if @obstacle(site, roof) is some(found) { fail found }
  var plan = @plan
  plan.add_roof(site, roof)
  still = Pose.in_wind(plan, Wind {}) else panic("a roof with no obstacle has made an overlap")
  self = Tree { bent: bend_in_gales(plan), plan, still }
}

// The gales are only samples, so two corners could still meet between them. The wind then eases.
pub fn Tree.sway(self, wind: Wind) -> Pose {
  claim follow_plan(result.frames, @plan)

  for share in [1.0, 0.9, 0.75, 0.5] {
    eased = Wind { ..wind, strength: wind.strength * share }
    if Pose.in_wind(@plan, eased) is some(pose) { return pose }
  }

  @still
}

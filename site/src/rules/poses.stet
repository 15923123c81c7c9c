// Where all the houses stand at one moment. The page draws houses only from a Pose, and there can't
// be a Pose in which two of them overlap, or one is in the ground.
import ./frames { Frame }
import ./outlines { Point, are_apart, overlap }
import ./plan { House, Plan }
import ./wind { Wind }

// The frames are in the same order as the plan's houses.
pub type Pose { pub readonly frames: List<Frame> }
  claim every later in 0..@frames.size {
    every earlier in 0..later {
      not overlap(@frames[earlier].outline, @frames[later].outline)
    }
  }
  // That would say nothing of an outline with no inside, or of one that left out part of its house.
  claim every frame in @frames {
    frame.covers(frame.middle()) and frame.outline.contains(frame.middle())
  }
  claim every later in 0..@frames.size {
    every earlier in 0..later {
      not any point: Point {
        @frames[earlier].covers(point) and @frames[later].covers(point)
      }
    }
  }
  // No corner of any house is below the ground.
  claim every frame in @frames {
    every corner in frame.outline.corners { corner.y <= 0 }
  }

// Whether this house has a peak just if it has a roof, and that roof's slopes are the floors of its
// two houses. The larger is on the left, unless the roof is flipped.
spec fn is_joined(frames: [Frame], plan: Plan, site: Int) -> Bool {
  frame = frames.get(site) else return false
  attic = plan.houses.get(site)?.attic else return frame.peak() is none
  left = frames.get(attic.larger + Int(attic.roof.is_flipped)) else return false
  right = frames.get(attic.larger + Int(not attic.roof.is_flipped)) else return false
  frame.carries(left, right)
}

// The frame that this house's tree begins with.
fn root_of(house: House) -> Frame {
  if house.plot is some(plot) { Frame.sapling(plot) } else { Frame.trunk() }
}

// Whether a house that has no parent is in its place on the ground.
spec fn is_rooted(frame: Frame, house: House) -> Bool {
  if house.parent is none {
    frame.stands_on(root_of(house).left_foot(), root_of(house).right_foot())
  }
}

// Whether there's one frame for each house, and they're joined up from the ground as the plan says.
pub spec fn follow_plan(frames: [Frame], plan: Plan) -> Bool {
  frames.size == plan.houses.size
    and (every i, house in plan.houses { is_rooted(frames[i], house) })
    and every site in 0..frames.size { is_joined(frames, plan, site) }
}

spec fn is_bent(frame: Frame, house: House, wind: Wind) -> Bool {
  if house.attic is some(attic) { frame.is_pitched_at(wind.bend(attic.roof, house.allowance)) }
}

// Whether these frames follow the plan, with each roof at the angle that this wind gives it.
pub spec fn is_layout(frames: [Frame], plan: Plan, wind: Wind) -> Bool {
  opaque
  follow_plan(frames, plan) and every i, house in plan.houses { is_bent(frames[i], house, wind) }
}

pub fn Pose.new() -> Pose { Pose { frames: [Frame.trunk()] } }

// This is none if that wind would push two houses into each other, crush one, or push one into the
// ground.
pub fn Pose.in_wind(plan: Plan, wind: Wind) -> Pose? {
  claim if result is some(pose) { is_layout(pose.frames, plan, wind) }
  claim (result is not none) == stand_clear(lay_out(plan, wind))

  frames = lay_out(plan, wind)
  if not (have_room(frames) and frames.all(frame => frame.is_above_ground())) { return none }
  prove every later in 0..frames.size {
    every earlier in 0..later {
      not any point: Point {
        frames[earlier].covers(point) and frames[later].covers(point)
      }
    }
  } by {
    share_no_point(frames[earlier], frames[later])
  }

  Pose { frames }
}

proof fn share_no_point(a: Frame, b: Frame) {
  require a.is_sound() and b.is_sound() and are_apart(a.outline, b.outline)
  claim not any point: Point { a.covers(point) and b.covers(point) }
}

pub spec fn stand_clear(frames: [Frame]) -> Bool {
  opaque
  have_room(frames) and every frame in frames { frame.is_above_ground() }
}

pub fn have_room(frames: [Frame]) -> Bool {
  frames.all(frame => frame.is_sound()) and are_all_apart(frames)
}

fn are_all_apart(frames: [Frame]) -> Bool {
  every later in 0..frames.size {
    every earlier in 0..later { are_apart(frames[earlier].outline, frames[later].outline) }
  }
}

// Where the wind would put each house, whether or not there's room for it.
pub fn lay_out(plan: Plan, wind: Wind) -> List<Frame> {
  claim is_layout(result, plan, wind)

  var frames = plan.houses.map(root_of)

  // A house comes after the one that it stands on, so its frame is ready by its turn.
  for i, house in plan.houses {
    invariant every site in 0..i { is_joined(frames, plan, site) }
    invariant every site in 0..i { is_bent(frames[site], plan.houses[site], wind) }
    invariant every site in 0..frames.size { is_rooted(frames[site], plan.houses[site]) }
    invariant every later in i..frames.size { frames[later].peak() is none }

    attic = house.attic else continue
    (left, right) = frames[i].raise_roof(wind.bend(attic.roof, house.allowance))
    (larger, smaller) = if attic.roof.is_flipped { (right, left) } else { (left, right) }
    frames[attic.larger] = larger
    frames[attic.larger + 1] = smaller
  }

  frames
}

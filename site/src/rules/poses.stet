// Where all the houses stand at one moment. The page draws houses only from a Pose, and there can't
// be a Pose in which two of them overlap.
import ./frames { Frame }
import ./outlines { are_apart, overlap }
import ./plan { Plan }
import ./wind { Wind }

// The frames are in the same order as the plan's houses.
pub type Pose { pub readonly frames: List<Frame> }
  claim every later in 0..@frames.size {
    every earlier in 0..later {
      not overlap(@frames[earlier].outline, @frames[later].outline)
    }
  }

pub fn Pose.new() -> Pose { Pose { frames: [Frame.trunk()] } }

// This is none if that wind would push two houses into each other.
pub fn Pose.in_wind(plan: Plan, wind: Wind) -> Pose? {
  frames = lay_out(plan, wind)
  if are_all_apart(frames) { Pose { frames } } else { none }
}

fn are_all_apart(frames: [Frame]) -> Bool {
  every later in 0..frames.size {
    every earlier in 0..later { are_apart(frames[earlier].outline, frames[later].outline) }
  }
}

// Where the wind would put each house, whether or not there's room for it.
pub fn lay_out(plan: Plan, wind: Wind) -> List<Frame> {
  var frames = List.filled(plan.houses.size, Frame.trunk())

  // A house comes after the one that it stands on, so its frame is ready by its turn.
  for i, house in plan.houses {
    attic = house.attic else continue
    (left, right) = frames[i].raise_roof(wind.bend(attic.roof, house.allowance))
    (larger, smaller) = if attic.roof.is_flipped { (right, left) } else { (left, right) }
    frames[attic.larger] = larger
    frames[attic.larger + 1] = smaller
  }

  frames
}

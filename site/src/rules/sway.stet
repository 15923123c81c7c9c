// A tree in the breeze, from one frame to the next. The gales are only samples, so a corner could
// still meet a house or the ground between them. The tree then waits where it is for the breeze to
// turn, and sways on from there.
import ./plan { Plan }
import ./poses { Pose, is_layout }
import ./tree { Tree }
import ./wind { Wind, breeze, gale_strength }

// `wind` is what the tree is bent by, which is the breeze at `seconds` unless it has had to wait.
pub type Sway { plan: Plan, seconds: F64, wind: Wind, pub readonly pose: Pose }
  claim is_layout(@pose.frames, @plan, @wind)

// A tree that has no room for this moment's breeze starts upright.
pub fn Sway.new(tree: Tree, seconds: F64) -> Sway {
  claim result.plan == tree.plan
  claim result.pose == (Pose.in_wind(tree.plan, breeze(seconds)) else tree.still)

  gust = breeze(seconds)
  match Pose.in_wind(tree.plan, gust) {
    some(pose) => Sway { plan: tree.plan, seconds, wind: gust, pose }
    none => Sway { plan: tree.plan, seconds, wind: Wind {}, pose: tree.still }
  }
}

// Another tree starts afresh, so that it isn't held back by where the last one had to wait.
pub fn Sway.of(self, tree: Tree) -> Sway {
  claim result.plan == tree.plan
  claim if tree.plan == @plan { identical(result, self) }

  if tree.plan == @plan { self } else { Sway(tree, @seconds) }
}

pub fn Sway.after(self, elapsed: F64) -> Sway {
  claim result.plan == @plan

  // The tree takes the breeze's next step if it has room, and otherwise doesn't move at all.
  spec step = @wind.carried_on(@seconds, elapsed)
  claim result.pose
    == if step.strength <= gale_strength { Pose.in_wind(@plan, step) else @pose } else { @pose }

  (seconds, wind) = (@seconds + elapsed, @wind.carried_on(@seconds, elapsed))

  // Swaying on from where it waited could otherwise bend a tree further than any gale does.
  if wind.strength <= gale_strength and Pose.in_wind(@plan, wind) is some(pose) {
    return Sway { plan: @plan, seconds, wind, pose }
  }

  Sway { ..self, seconds }
}

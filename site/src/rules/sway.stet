// A tree in the breeze, from one frame to the next. The gales are only samples, so a corner could
// still meet a house or the ground between them. The tree then waits where it is for the breeze to
// turn, and sways on from there.
import ./plan { Plan }
import ./poses { Pose, is_layout }
import ./tree { Tree }
import ./wind { Wind, breeze, gale_strength }

// `wind` is what the tree is bent by. A tree that has had to wait is out of step with the breeze,
// until it catches up.
pub type Sway { plan: Plan, seconds: F64, wind: Wind, is_in_step: Bool, pub readonly pose: Pose }
  claim is_layout(@pose.frames, @plan, @wind)
  // No tree is ever bent by a wind that's stronger than the gales.
  claim @wind.strength <= gale_strength
  // A tree that's in step is bent by just the breeze that's blowing.
  claim if @is_in_step { Pose.in_wind(@plan, breeze(@seconds)) == @pose }

spec fn has_room(plan: Plan, seconds: F64) -> Bool {
  Pose.in_wind(plan, breeze(seconds)) is not none
}

// A tree that has no room for this moment's breeze starts upright.
pub fn Sway.new(tree: Tree, seconds: F64) -> Sway {
  claim result.plan == tree.plan
  claim result.pose == (Pose.in_wind(tree.plan, breeze(seconds)) else tree.still)
  claim identical(result.seconds, seconds) and result.is_in_step == has_room(tree.plan, seconds)

  gust = breeze(seconds)
  match Pose.in_wind(tree.plan, gust) {
    some(pose) => Sway { plan: tree.plan, seconds, wind: gust, is_in_step: true, pose }
    none => Sway { plan: tree.plan, seconds, wind: Wind {}, is_in_step: false, pose: tree.still }
  }
}

// Another tree starts afresh, so that it isn't held back by where the last one had to wait.
pub fn Sway.of(self, tree: Tree) -> Sway {
  claim result.plan == tree.plan
  claim if tree.plan == @plan { identical(result, self) }
  claim if tree.plan != @plan { result.is_in_step == has_room(tree.plan, @seconds) }
  claim identical(result.seconds, @seconds)

  if tree.plan == @plan { self } else { Sway(tree, @seconds) }
}

pub fn Sway.after(self, elapsed: F64) -> Sway {
  claim result.plan == @plan
  claim identical(result.seconds, @seconds + elapsed)

  // A tree stays in step for as long as it has room for the breeze.
  claim if @is_in_step and has_room(@plan, result.seconds) { result.is_in_step }

  // The tree takes the wind's next step if it has room and that's no stronger than the gales, and
  // otherwise doesn't move at all.
  spec gust = breeze(@seconds + elapsed)
  spec step = if @is_in_step { gust } else { @wind.carried_on(@seconds, elapsed) else gust }
  claim result.pose
    == if step.strength <= gale_strength { Pose.in_wind(@plan, step) else @pose } else { @pose }

  seconds = @seconds + elapsed
  lagging = if @is_in_step { none } else { @wind.carried_on(@seconds, elapsed) }
  wind = lagging else breeze(seconds)

  // Swaying on from where it waited could otherwise bend a tree further than any gale does.
  if wind.strength <= gale_strength and Pose.in_wind(@plan, wind) is some(pose) {
    return Sway { plan: @plan, seconds, wind, is_in_step: lagging is none, pose }
  }

  Sway { ..self, seconds, is_in_step: false }
}

import ./frames { trunk_width }
import ./poses { lay_out }
import ./samples { grazing_tree, tangled_tree, tight_seed }

const frames_a_second = 30
const frame_time = 1.0 / F64(frames_a_second)

// The tree's poses, one for each frame, from when it's first shown.
fn film(tree: Tree, start: F64, seconds: Int) -> List<Pose> {
  var sway = Sway(tree, start), filmed = List<Pose>()
  for _ in 0..seconds * frames_a_second {
    filmed.push(sway.pose)
    sway = sway.of(tree).after(frame_time)
  }

  filmed
}

// This is in hundredths of the first house's width.
fn farthest_move(from: Pose, to: Pose) -> F64 {
  var farthest = 0.0
  for i, frame in from.frames {
    farthest = max(farthest, frame.middle().distance_to(to.frames[i].middle()))
  }

  farthest * 100.0 / F64(trunk_width)
}

fn expect_smooth_and_lively(tree: Tree, start: F64, seconds: Int) {
  poses = film(tree, start, seconds)
  for i in 1..poses.size { expect farthest_move(poses[i - 1], poses[i]) <= 1.5 }

  // Any ten seconds take in one of these stretches of nine.
  for first in 0..=poses.size - 9 * frames_a_second by frames_a_second {
    stretch = poses[first..first + 9 * frames_a_second]
    expect any i in 0..stretch.size {
      stretch[..i].any(earlier => farthest_move(earlier, stretch[i]) >= 2.0)
    }
  }
}

// Whether the tree has no room for some frame in the breeze's first 20 seconds.
fn is_tight(tree: Tree) -> Bool {
  any i in 0..600 { Pose.in_wind(tree.plan, breeze(F64(i) * frame_time)) is none }
}

test "for a whole minute, a tight town neither jumps nor stands still" {
  set_time_limit(120s)
  tree = if each(true, false) { grazing_tree() } else { tangled_tree(tight_seed) }
  expect is_tight(tree)
  expect_smooth_and_lively(tree, 0.0, 60)
}

// In some of these, the winds that have no room cut the others in two, so it matters which side the
// town starts on.
test "no tight town jumps or stands still, at whichever moment of a swing it's built" {
  set_time_limit(120s)
  tree = tangled_tree(each(72, 576, 920, 3708, 5459, 14_220, 15_391))
  expect is_tight(tree)
  expect_smooth_and_lively(tree, each(0.0, 2.6, 4.1), 15)
}

test "a tight town that has saplings neither jumps nor stands still" {
  set_time_limit(120s)
  tree = tangled_tree(each(742, 813, 896), tries_saplings: true)
  expect is_tight(tree) and tree.plan.saplings() > 0
  expect_smooth_and_lively(tree, each(0.0, 2.6, 4.1), 15)
}

test "a town that has room is drawn in just the breeze that's blowing" (start: u16) {
  tree = tangled_tree(1)
  var seconds = F64(start) / 7.0
  for pose in film(tree, seconds, 1) {
    expect pose == Pose.in_wind(tree.plan, breeze(seconds))
    seconds += frame_time
  }
}

test "a town that has room has the breeze at once, even after one that had to wait" {
  var sway = Sway(grazing_tree(), 0.0)
  for _ in 0..150 { sway = sway.after(frame_time) }
  expect sway.wind != breeze(sway.seconds)
  tree = tangled_tree(1)
  expect sway.of(tree).pose == Pose.in_wind(tree.plan, breeze(sway.seconds))
}

test "a town that has had to wait falls back in with the breeze, once it has room" {
  tree = tangled_tree(1)
  var sway = Sway {
    plan: tree.plan,
    seconds: 0.0,
    wind: Wind {},
    is_in_step: false,
    pose: tree.still,
  }

  for _ in 0..10 * frames_a_second { sway = sway.after(frame_time) }
  expect sway.wind == breeze(sway.seconds) and sway.is_in_step
}

test "no breeze pushes a house into the ground" {
  tree = grazing_tree()
  gusts = List.filled_by(400, step => breeze(F64(step) * 0.05))
  expect gusts.any(gust => lay_out(tree.plan, gust).any(frame => not frame.is_above_ground()))
  for pose in film(tree, 0.0, 20) + List.filled_by(400, step => Sway(tree, F64(step) * 0.05).pose) {
    expect pose.frames.all(frame => frame.outline.corners.all(corner => corner.y <= 0))
  }
}

test "a town that lags waits, and isn't carried past the strength of the gales" {
  (tree, gale) = (tangled_tree(1), Wind { strength: gale_strength })
  pose = Pose.in_wind(tree.plan, gale) else panic("every tree has room for the gales")
  sway = Sway { plan: tree.plan, seconds: 4.0, wind: gale, is_in_step: false, pose }
  step = gale.carried_on(4.0, frame_time) else panic("it's far behind the breeze")
  expect step.strength > gale_strength and Pose.in_wind(tree.plan, step) is not none
  expect sway.after(frame_time).pose == pose
}

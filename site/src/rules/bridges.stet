// Footbridges, which sprout wherever two branches curl close together. They follow from the tree,
// so a house that's later built across one takes its place.
import ./frames { Frame }
import ./outlines { Outline, Point, are_apart, side }
import ./plan { Plan }
import ./tree { Tree }

// A bridge can be this many times as long as its two houses are wide, on average.
const reach = 1.4

pub type Wall = left | right

// A bridge starts in the middle of a side wall.
pub data Door { house: Int, wall: Wall }
pub data Bridge { from: Door, to: Door }

// The ends of the door's wall, going clockwise round the house.
fn Door.wall_ends(self, frames: [Frame]) -> (Point, Point) {
  frame = frames[@house]
  match @wall {
    :left => (frame.left_foot(), frame.left_eave())
    :right => (frame.right_eave(), frame.right_foot())
  }
}

pub fn Door.position(self, frames: [Frame]) -> Point {
  (start, end) = @wall_ends(frames)
  start.halfway_to(end)
}

fn Door.faces(self, other: Door, frames: [Frame]) -> Bool {
  (start, end) = @wall_ends(frames)
  side(start, end, other.position(frames)) < 0
}

pub fn Bridge.joins_trees(self, plan: Plan) -> Bool {
  plan.houses[@from.house].plot != plan.houses[@to.house].plot
}

fn Bridge.deck(self, frames: [Frame]) -> Outline {
  Outline { corners: [@from.position(frames), @to.position(frames)] }
}

fn Bridge.has_door(self, door: Door) -> Bool { @from == door or @to == door }

fn Bridge.is_short(self, frames: [Frame]) -> Bool {
  longest = reach * (frames[@from.house].width() + frames[@to.house].width()) / 2.0
  @from.position(frames).distance_to(@to.position(frames)) <= longest
}

fn Bridge.is_clear(self, frames: [Frame], others: [Bridge]) -> Bool {
  if not (@from.faces(@to, frames) and @to.faces(@from, frames)) { return false }
  if others.any(other => other.has_door(@from) or other.has_door(@to)) { return false }

  deck = @deck(frames)
  if others.any(other => not are_apart(deck, other.deck(frames))) { return false }
  every house, frame in frames {
    house == @from.house or house == @to.house or are_apart(deck, frame.outline)
  }
}

// Two houses are on one branch if one has grown from the other, or if they've only just forked.
// Those are always close, so a bridge between them would be no feat.
fn are_on_one_branch(plan: Plan, older: Int, newer: Int) -> Bool {
  claim if result { plan.houses[older].plot == plan.houses[newer].plot }

  if plan.houses[older].plot != plan.houses[newer].plot { return false }
  parent = plan.houses[newer].parent else return true
  fork = plan.houses[older].parent
  if fork == parent or fork == plan.houses[parent].parent { return true }

  var house = newer
  while house > older { house = plan.houses[house].parent else break }
  house == older
}

// Older houses get their bridges first, so a new bridge never pushes out an old one.
pub fn find_bridges(tree: Tree) -> List<Bridge> {
  frames = tree.still.frames
  var bridges = List<Bridge>()
  for newer in 0..frames.size {
    for older in 0..newer {
      if are_on_one_branch(tree.plan, older, newer) { continue }
      if bridge_between(older, newer, frames, bridges) is some(bridge) { bridges.push(bridge) }
    }
  }

  bridges
}

fn bridge_between(older: Int, newer: Int, frames: [Frame], others: [Bridge]) -> Bridge? {
  for from_wall in Wall.all {
    for to_wall in Wall.all {
      from = Door { house: older, wall: from_wall }
      bridge = Bridge { from, to: Door { house: newer, wall: to_wall } }
      if bridge.is_short(frames) and bridge.is_clear(frames, others) { return bridge }
    }
  }

  none
}

// One town, from its first house to its last roof.
import json { Json }
import ./creatures { Creature }
import ./deal { Deal, most_roofs }
import ./frames { Frame }
import ./lodging { Lodging }
import ./plan { House }
import ./plots { Plot }
import ./roofs { Roof, Shape, whole_allowance }
import ./sunlight { Pool }
import ./tree { Obstacle, Tree, stay_put }

part game/roof
part game/sapling
part game/hammock
part game/supplies
part game/choices

pub const line_length = 6
pub const starting_roofs = 16
pub const roofs_per_pool = 2
pub const roofs_for_seed = 10
pub const free_seeds = 4
const hand_size = 3

// In free building, every shape is always in the hand, and there are many more roofs.
pub type Mode = dealt | free
pub Mode is Json

// `card` is the roof's place in the hand. Older saves have none, and nor do the moves of Grow.
pub data Roofing { site: Int, roof: Roof, card: Int? = none }
pub Roofing is Json

// In a save, a roof is an object, a sapling is the name of its plot, and the hammock is the place
// in the line of whoever gets it.
pub type Move = roof(Roofing) | sapling(Plot) | hammock(place: Int)
pub Move is Json { tag = :untagged }

pub type Refusal =
  | out_of_roofs
  | not_in_hand
  | no_seed
  | no_hammock
  | not_in_line
  | needs_no_hammock

// The first house, two for each roof and one for each sapling.
spec fn count_houses(moves: [Move]) -> Int { 1 + 2 * count_roofs(moves) + count_saplings(moves) }

// Whether this move was made, and the houses that it added begin at `first`.
spec fn was_made(move: Move, houses: [House], first: Int) -> Bool {
  match move {
    :roof(roofing) => houses.get(roofing.site)?.attic is some(attic)
      and attic.roof == roofing.roof
      and attic.larger == first
    :sapling(plot) =>
      houses.get(first) is some(house) and house.parent is none and house.plot == plot
    :hammock(_) => true
  }
}

pub type Game {
  pub readonly mode: Mode,
  pub readonly deal: Frozen<Deal>,
  pub readonly tree: Tree,
  pub readonly lodging: Lodging,
  pub readonly hand: List<Shape>,
  pub readonly moves: List<Move> = [],
  pub readonly gave_up: Creature? = none,  // This is whoever left the line after the latest move.
  // This is whoever got the hammock, as they were before.
  pub readonly hammock_recipient: Creature? = none,
  arrivals: Int,
  departed: ProofOnly<List<Creature>> = proof_only([]),  // These are all who have given up.
}
  // Each house is let as one room, with that house's own allowance and tilt.
  claim @lodging.rooms.size == @tree.plan.houses.size
  claim every i, house in @tree.plan.houses {
    @lodging.rooms[i].allowance == house.allowance and @lodging.rooms[i].tilt == house.tilt()
  }
  // The moves are what's saved, and they're just the town's roofs and saplings, in their order, and
  // the one gift of its hammock.
  claim @tree.plan.houses.size == count_houses(@moves)
  claim every i, move in @moves { was_made(move, @tree.plan.houses, count_houses(@moves[..i])) }
  claim @moves.size
    == count_roofs(@moves) + count_saplings(@moves) + Int(@hammock_recipient is not none)
  // There are never more saplings than seeds earned.
  claim @tree.plan.saplings() == count_saplings(@moves)
  claim @tree.plan.saplings()
    <= seeds_for(@mode, count_roofs(@moves), reach_all(@tree.still.frames, @deal.pools))
  // The line is full for as long as there's anyone left to come.
  claim 0 <= @arrivals <= @deal.crowd.size and @lodging.waiting.size <= line_length
  claim @lodging.waiting.size == line_length or @arrivals == @deal.crowd.size
  // Nobody is lost, made up or in two places. Each arrival is housed, is waiting or has given up.
  // All are just as they were dealt, except that one may have been given the hammock.
  claim every creature: Creature {
    @lodging.places_of(creature)
        + @departed.count_of(creature)
        + Int(@hammock_recipient == creature)
      == @deal.crowd[..@arrivals].count_of(creature)
        + Int(@hammock_recipient is some(given) and given.in_hammock() == creature)
  }
  // No two creatures ever have a hammock, even counting those who have gone.
  claim if @hammock_recipient is some(given) { not given.has_hammock }
  claim every creature: Creature {
    if creature.has_hammock {
      @lodging.places_of(creature) + @departed.count_of(creature)
        == Int(@hammock_recipient is some(given) and given.in_hammock() == creature)
    }
  }

pub fn Game.new(take deal: Deal, mode: Mode) -> Game {
  claim result.lodging.rooms[0].went_to_largest(deal.crowd[..min(line_length, deal.crowd.size)])
  claim result.departed.is_empty() and result.hammock_recipient is none

  var lodging = Lodging([]), arrivals = 0
  fill_line(edit lodging, deal.crowd, edit arrivals)
  lodging.open_room(whole_allowance, 0)
  fill_line(edit lodging, deal.crowd, edit arrivals)
  hand: List<Shape> = if mode == :free { Shape.all } else { deal.deck[..hand_size] }
  Game { mode, deal: Frozen.of(deal), tree: Tree(), lodging, hand, arrivals }
}

fn fill_line(edit lodging: Lodging, crowd: [Creature], edit arrivals: Int) {
  proved require 0 <= arrivals <= crowd.size and lodging.waiting.size <= line_length
  claim old arrivals <= arrivals <= crowd.size and lodging.waiting.size <= line_length
  claim lodging.waiting.size == line_length or arrivals == crowd.size
  claim (old lodging.waiting).is_prefix_of(lodging.waiting)
  claim if old lodging.waiting.size == line_length or old arrivals == crowd.size {
    lodging.waiting == old lodging.waiting
  }

  claim if lodging.rooms.is_empty() {
    lodging.waiting == old lodging.waiting + crowd[old arrivals..arrivals]
  }

  claim lodging.rooms.size == old lodging.rooms.size
  claim every i, room in old lodging.rooms { lodging.rooms[i].carries_on(room) }
  claim every creature: Creature {
    lodging.places_of(creature)
      == (old lodging).places_of(creature) + crowd[old arrivals..arrivals].count_of(creature)
  }

  while lodging.waiting.size < line_length and arrivals < crowd.size {
    lodging.welcome(crowd[arrivals])
    arrivals += 1
  }
}

pub fn Game.is_sunny(self, house: Int) -> Bool {
  @deal.pools.any(pool => pool.shines_on(@tree.still.frames[house]))
}

// Whether there's nothing but the first house.
pub fn Game.is_bare(self) -> Bool { @tree.plan.houses.size == 1 }

pub fn Game.has_just_planted(self) -> Bool { @moves.last() is some(:sapling(_)) }

// The houses that the latest move added.
pub fn Game.newest_houses(self) -> List<Int> {
  last = @tree.plan.houses.size - 1
  match @moves.last() {
    some(:roof(_)) => [last - 1, last]
    some(:sapling(_)) => [last]
    some(:hammock(_)) | none => []
  }
}

pub spec fn Game.allows(self, move: Move) -> Bool {
  is_in_hand = match move {
    :roof(roofing) => @card_for(roofing) is not none
    :sapling(_) => @seeds() > 0
    :hammock(place) => @hammock_recipient is none
      and not @is_over()
      and @lodging.waiting.get(place) is some(creature)
      and creature.tolerance < 180
  }

  @roofs_left() > 0 and is_in_hand and @has_room_for(move)
}

// The hand is as it was, and so are the cards to come, which are dealt by the count of roofs.
spec fn Game.has_spent_no_card(self, before: Game) -> Bool {
  @hand == before.hand and @roofs_built() == before.roofs_built()
}

// Fails with a Refusal, or with the tree's Obstacle.
pub fn Game.play(edit self, move: Move) {
  spec before = old self
  claim succeeds == before.allows(move)
  claim if fails { identical(self, before) }
  claim if succeeds { @moves == before.moves + [move] }
  claim @mode == before.mode and identical(@deal, before.deal)

  // Each kind of move has its own promises, which are beside its code in game/.
  claim if succeeds and move is :roof(roofing) { @keeps_roof_promises(before, roofing) }
  claim if succeeds and move is :sapling(plot) { @keeps_sapling_promises(before, plot) }
  claim if succeeds and move is :hammock(place) { @keeps_hammock_promises(before, place) }

  // Nobody leaves but the one who's said to have given up.
  claim if succeeds {
    @departed == before.departed + if @gave_up is some(leaver) { [leaver] } else { [] }
  }

  // Nobody is ever turned out of a room.
  claim every i, room in old @lodging.rooms { @lodging.rooms[i].carries_on(room) }

  if @roofs_left() <= 0 { fail Refusal.out_of_roofs }
  match move {
    :roof(roofing) => @build_roof(roofing)
    :sapling(plot) => @plant_sapling(plot)
    :hammock(place) => @give_hammock(place)
  }
}

// The game as it would be after this move, or none if that isn't allowed.
pub fn Game.after(self, move: Move) -> Game? {
  var next = self
  next.play(move) catch _ { return none }
  next
}

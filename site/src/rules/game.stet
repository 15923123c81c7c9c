// One town, from its first house to its last roof.
import json { Json }
import ./creatures { Creature }
import ./deal { Deal, most_roofs }
import ./lodging { Lodging }
import ./roofs { Roof, Shape, whole_allowance }
import ./sunlight { Pool }
import ./tree { Tree }

pub const line_length = 6
pub const starting_roofs = 16
pub const roofs_per_pool = 2
const hand_size = 3

// In free building, every shape is always in the hand, and there are many more roofs.
pub type Mode = dealt | free
pub Mode is Json

// `card` is the roof's place in the hand. Older saves have none, and nor do the moves of Grow.
pub data Move { site: Int, roof: Roof, card: Int? = none }
pub Move is Json

pub type Refusal = out_of_roofs | not_in_hand

pub type Game {
  pub readonly mode: Mode,
  pub readonly deal: Frozen<Deal>,
  pub readonly tree: Tree,
  pub readonly lodging: Lodging,
  pub readonly hand: List<Shape>,
  pub readonly moves: List<Move> = [],
  pub readonly gave_up: Creature? = none,  // This is whoever left the line after the latest roof.
  arrivals: Int,
  departed: ProofOnly<List<Creature>> = proof_only([]),  // These are all who have given up.
}
  // Each house is let as one room, with that house's own allowance and tilt.
  claim @lodging.rooms.size == @tree.plan.houses.size
  claim every i, house in @tree.plan.houses {
    @lodging.rooms[i].allowance == house.allowance and @lodging.rooms[i].tilt == house.tilt()
  }
  // The moves are what's saved, and they're just the tree's roofs, in the order they were built.
  claim @tree.plan.houses.size == 1 + 2 * @moves.size
  claim every i, move in @moves {
    @tree.plan.houses.get(move.site)?.attic is some(attic)
      and attic.roof == move.roof
      and attic.larger == 1 + 2 * i
  }
  // The line is full for as long as there's anyone left to come.
  claim 0 <= @arrivals <= @deal.crowd.size and @lodging.waiting.size <= line_length
  claim @lodging.waiting.size == line_length or @arrivals == @deal.crowd.size
  // Nobody is lost, made up or in two places. Each arrival is housed, is waiting or has given up.
  claim every creature: Creature {
    @lodging.places_of(creature) + @departed.count_of(creature)
      == @deal.crowd[..@arrivals].count_of(creature)
  }

pub fn Game.new(take deal: Deal, mode: Mode) -> Game {
  claim result.lodging.rooms[0].went_to_largest(deal.crowd[..min(line_length, deal.crowd.size)])
  claim result.departed.is_empty()

  var lodging = Lodging([]), arrivals = 0
  fill_line(edit lodging, deal.crowd, edit arrivals)
  lodging.open_room(whole_allowance, 0)
  fill_line(edit lodging, deal.crowd, edit arrivals)
  hand: List<Shape> = if mode == :free { Shape.all } else { deal.deck[..hand_size] }
  Game { mode, deal: Frozen.of(deal), tree: Tree(), lodging, hand, arrivals }
}

fn fill_line(edit lodging: Lodging, crowd: [Creature], edit arrivals: Int) {
  proved require 0 <= arrivals <= crowd.size and lodging.waiting.size <= line_length
  claim old arrivals <= arrivals <= crowd.size and lodging.waiting.size <= line_length
  claim lodging.waiting.size == line_length or arrivals == crowd.size
  claim (old lodging.waiting).is_prefix_of(lodging.waiting)
  claim if lodging.rooms.is_empty() {
    lodging.waiting == old lodging.waiting + crowd[old arrivals..arrivals]
  }

  claim lodging.rooms.size == old lodging.rooms.size
  claim every i, room in old lodging.rooms { lodging.rooms[i].carries_on(room) }
  claim every creature: Creature {
    lodging.places_of(creature)
      == (old lodging).places_of(creature) + crowd[old arrivals..arrivals].count_of(creature)
  }

  while lodging.waiting.size < line_length and arrivals < crowd.size {
    lodging.welcome(crowd[arrivals])
    arrivals += 1
  }
}

pub fn Game.has_reached(self, pool: Pool) -> Bool {
  @tree.still.frames.any(frame => pool.shines_on(frame))
}

pub fn Game.pools_reached(self) -> Int { @deal.pools.count(pool => @has_reached(pool)) }

pub fn Game.is_sunny(self, house: Int) -> Bool {
  @deal.pools.any(pool => pool.shines_on(@tree.still.frames[house]))
}

pub fn Game.roofs_left(self) -> Int {
  supply = match @mode {
    :dealt => starting_roofs + roofs_per_pool * @pools_reached()
    :free => most_roofs
  }

  supply - @moves.size
}

// Each roof in the hand, both ways round.
fn Game.roofs_in_hand(self) -> List<Roof> {
  @hand.flat_map(shape => [Roof { shape }, Roof { shape, is_flipped: true }])
}

fn Game.moves_to_try(self) -> List<Move> {
  if @roofs_left() <= 0 { return [] }
  @tree.open_sites().flat_map(site => @roofs_in_hand().map(roof => Move { site, roof }))
}

fn Game.has_room_for(self, move: Move) -> Bool { @tree.obstacle(move.site, move.roof) is none }

pub fn Game.is_over(self) -> Bool { not @moves_to_try().any(move => @has_room_for(move)) }

// The move that a town makes when it's left to grow. It roofs the largest house that it can, with
// the favorite roof if that fits there.
pub fn Game.next_shoot(self, favorite: Roof) -> Move? {
  var moves = @moves_to_try()
  moves.sort_by(move => (-@tree.plan.houses[move.site].allowance, move.site, move.roof != favorite))
  moves.first_where(move => @has_room_for(move))
}

// The place of the card that this move would spend, or none if that isn't in the hand. A move that
// names no card spends the first of its shape.
pub fn Game.card_for(self, move: Move) -> Int? {
  claim if result is some(place) { @hand.get(place) == move.roof.shape }

  // A shape that's in the hand is refused only if the move names another card for it.
  claim if result is none and @hand.has(move.roof.shape) {
    move.card is some(named) and @hand.get(named) != move.roof.shape
  }

  chosen = move.card else return @hand.find(move.roof.shape)
  if @hand.get(chosen) == move.roof.shape { chosen } else { none }
}

pub spec fn Game.allows(self, move: Move) -> Bool {
  @roofs_left() > 0 and @card_for(move) is not none and @has_room_for(move)
}

// Fails with a Refusal, or with the tree's Obstacle.
pub fn Game.play(edit self, move: Move) {
  spec before = old self
  claim succeeds == before.allows(move)
  claim if fails { identical(self, before) }

  // The roof that was asked for goes on the house that was asked for.
  claim if succeeds {
    @tree.plan.has_grown_from(before.tree.plan, move.site, move.roof)
      and @moves == before.moves + [move]
  }

  claim @mode == before.mode and identical(@deal, before.deal)

  // The card that was chosen is replaced by the next one dealt, and the others stay where they are.
  claim @hand.size == before.hand.size
  claim if succeeds {
    spent = move.card else before.hand.find(move.roof.shape)
    every place, shape in before.hand {
      @hand[place]
        == if @mode == :dealt and place == spent {
          @deal.deck[hand_size + before.moves.size]
        } else {
          shape
        }
    }
  }

  // The larger room is offered to the line just as the player saw it, and then the smaller room is
  // offered to those who are left. The rest keep their order, ahead of any newcomers, except that
  // the first gives up if a full line was passed over.
  claim if succeeds {
    line = before.lodging.waiting
    first = @lodging.rooms[before.lodging.rooms.size]
    second = @lodging.rooms[before.lodging.rooms.size + 1]
    rest = second.leaves_waiting(first.leaves_waiting(line))
    first.went_to_largest(line)
      and second.went_to_largest(first.leaves_waiting(line))
      and if rest.size == line_length {
        @gave_up == line[0] and line[1..].is_prefix_of(@lodging.waiting)
      } else {
        @gave_up is none and rest.is_prefix_of(@lodging.waiting)
      }
  }

  // Nobody leaves but the one who's said to have given up.
  claim if succeeds {
    @departed == before.departed + if @gave_up is some(leaver) { [leaver] } else { [] }
  }

  // Nobody is ever turned out of a room.
  claim every i, room in old @lodging.rooms { @lodging.rooms[i].carries_on(room) }

  if @roofs_left() <= 0 { fail Refusal.out_of_roofs }
  card = @card_for(move) else fail Refusal.not_in_hand
  next_card = hand_size + @moves.size
  first_new = @tree.plan.houses.size
  @tree.grow(move.site, move.roof)
  @moves.push(move)
  if @mode == :dealt { @hand[card] = @deal.deck[next_card] }

  (larger, smaller) = (@tree.plan.houses[first_new], @tree.plan.houses[first_new + 1])
  @lodging.open_room(larger.allowance, larger.tilt())
  @lodging.open_room(smaller.allowance, smaller.tilt())

  // Otherwise a line of bears could block the town for good once the large rooms had run out.
  @gave_up = if @lodging.waiting.size == line_length { @lodging.give_up() } else { none }
  if @gave_up is some(leaver) { @departed = proof_only(@departed + [leaver]) }
  fill_line(edit @lodging, @deal.crowd, edit @arrivals)
}

// The game as it would be after this move, or none if that isn't allowed.
pub fn Game.after(self, move: Move) -> Game? {
  var next = self
  next.play(move) catch _ { return none }
  next
}

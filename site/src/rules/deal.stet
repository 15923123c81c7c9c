// All that's left to chance in a town follows from its number, so two people can play the same one.
import random
import ./creatures { Creature, gather_crowd }
import ./roofs { Shape }
import ./sunlight { Pool, scatter_pools }

pub const last_town = 99_999
pub const most_roofs = 60

// The deck has random numbers of its own, so that a change to the creatures doesn't reshuffle it.
const deck_stream = 5

pub type TownNumber = Int where 1 <= it <= last_town, "Towns are numbered from 1 to 99999."

// Nobody brings a hammock of their own.
pub data Deal { deck: List<Shape>, crowd: List<Creature>, pools: List<Pool> }
  where crowd.all(creature => not creature.has_hammock)

// There are more cards and creatures than the largest town can use.
pub fn Deal.new(town: TownNumber) -> Deal {
  var rng = random.new(town)
  pools = scatter_pools(edit rng)
  crowd = gather_crowd(edit rng, 3 * most_roofs + 10)

  // The shapes are shuffled a set at a time, so that none is missing for long.
  var deck = List<Shape>(), dealer = random.stream(town, deck_stream)
  while deck.size < most_roofs { deck.append(dealer.sample(Shape.all, Shape.all.size)) }
  Deal { deck, crowd, pools }
}

expect Deal(7) == Deal(7) and Deal(7) != Deal(8)
expect Deal(7).deck.chunks(6).all(set => Shape.all.all(shape => set.has(shape)))

// The line has six, and each roof adds two rooms and may make one creature give up.
test "a crowd has no name twice, and outlasts the longest game" (town: TownNumber) {
  crowd = Deal(town).crowd
  expect Set.of(crowd.map(creature => creature.name)).size == crowd.size
  expect crowd.size >= 1 + 6 + 3 * 60
}

// The sentences that describe a town.
import ./rules/bridges { find_bridges }
import ./rules/creatures { Creature }
import ./rules/game { Game, roofs_for_seed }
import ./rules/lodging { Room }
import ./rules/tree { Obstacle, smallest_allowance }

pub fn room_size(room: Room) -> Text { "{room.allowance.with_commas()} tiles at {room.tilt}°" }

pub fn refusal(obstacle: Obstacle) -> Text {
  match obstacle {
    :no_site => "That house has a roof already."
    :too_small =>
      "The smaller house would have under {smallest_allowance} tiles, too few even for a beetle."
    :ground => "That roof would push a house into the ground."
    :collision(_) => "That roof would run into another house."
    :collision_in_wind(_) => "That’s too close. The houses would knock together in the wind."
  }
}

pub fn planting_refusal(obstacle: Obstacle) -> Text {
  match obstacle {
    :no_site => "That plot has a sapling already."
    :collision(_) => "The sapling would run into a house."
    else => refusal(obstacle)
  }
}

pub fn seeds(count: Int) -> Text { count.with_noun("seed", "seeds") }

pub fn next_seed(town: Game) -> Text {
  var ways = List<Text>()
  if town.roofs_built() < roofs_for_seed { ways.push("{roofs_for_seed}th roof") }
  if not town.has_reached_all() { ways.push("all {town.deal.pools.size} pools") }
  if town.mode == :free or ways.is_empty() { return "No more to earn" }
  "Next: {ways.join(" or ")}"
}

fn full_name(creature: Creature) -> Text {
  if creature.species == :person { return creature.name }
  "{creature.name} the {creature.species.name}"
}

pub fn letting(town: Game, house: Int) -> Text {
  room = town.lodging.rooms[house]
  who = if room.tenant is some(tenant) { "for {full_name(tenant)}" } else { "empty for now" }
  hammock = if room.tenant?.has_hammock == true { ", in a hammock" } else { "" }
  sun = if town.is_sunny(house) { ", in the sun" } else { "" }
  "{room_size(room)}, {who}{hammock}{sun}"
}

fn footbridges(count: Int) -> Text { count.with_noun("footbridge", "footbridges") }

// What a move would do, apart from letting its own rooms and making someone give up.
pub fn side_effects(town: Game, next: Game) -> Text {
  var sentences = List<Text>()
  earned = next.roofs_left() - (town.roofs_left() - 1)
  if earned > 0 { sentences.push("The sunlight earns {earned} more roofs.") }
  new_seeds = next.seeds_earned() - town.seeds_earned()
  if new_seeds > 0 {
    sentences.push("It earns {if new_seeds == 1 { "a seed" } else { seeds(new_seeds) }}.")
  }

  (before, after) = (find_bridges(town.tree), find_bridges(next.tree))
  gained = after.count(bridge => not before.has(bridge))
  lost = before.count(bridge => not after.has(bridge))
  if gained > 0 { sentences.push("It sprouts {footbridges(gained)}.") }
  if lost > 0 { sentences.push("It takes the place of {footbridges(lost)}.") }

  var newcomers = List<Creature>()
  for house, room in town.lodging.rooms {
    if room.tenant is none and next.lodging.rooms[house].tenant is some(newcomer) {
      newcomers.push(newcomer)
    }
  }

  if newcomers is [only] {
    sentences.push("{full_name(only)} finds an empty room.")
  } else if newcomers is [first, ..] {
    are_alike = newcomers.all(other => other.species == first.species)
    kind = if are_alike { first.species.plural } else { "newcomers" }
    sentences.push("{newcomers.size} {kind} find empty rooms.")
  }

  sentences.join(" ")
}

// What came of the latest move.
pub fn news(town: Game) -> Text {
  if town.moves.last() is some(:hammock(_)) and town.hammock_recipient is some(given) {
    has_moved = town.lodging.tenants().has(given.in_hammock())
    outcome = if has_moved { "moved into an empty room" } else { "can stand any tilt" }
    return "{full_name(given)} has the hammock, and {outcome}."
  }

  tenants = town.newest_houses().filter_map(house => town.lodging.rooms[house].tenant)
  names = tenants.map(full_name)

  // A sapling suits everyone, so only a roof's rooms can be left empty.
  moved = if names.is_empty() {
    "Both new rooms are empty."
  } else {
    "{names.join(" and ")} moved in."
  }

  if town.gave_up is some(leaver) { "{moved} {leaver.name} gave up waiting." } else { moved }
}

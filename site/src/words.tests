import random
import ./rules/deal { Deal }
import ./rules/game { Roofing }
import ./rules/outlines { Point }
import ./rules/plots { Plot }
import ./rules/samples { random_roof }

// No roof moves an older wall, so a bridge that stays has its ends just where they were.
fn spans(town: Game) -> List<(Point, Point)> {
  frames = town.tree.still.frames
  find_bridges(town.tree).map(bridge => (bridge.from.position(frames), bridge.to.position(frames)))
}

fn footbridges_told(forecast: Str, opening: Str) -> Int {
  rest = forecast.cut_text(opening).1 else return 0
  rest.cut_text(" footbridge").0.to_int() else panic("it doesn't say how many")
}

test "the forecast tells of each footbridge that would come, and each that would go" {
  set_time_limit(120s)
  plots: List<Plot> = if each(false, true) { Plot.all } else { [] }
  var swaps = 0
  for seed in 1..=12 {
    var town = Game(Deal(seed), :free), rng = random.new(seed)
    for _ in 0..20 {
      roof = random_roof(edit rng)
      before = spans(town)
      nexts = town.tree.open_sites().filter_map(site => town.after(:roof(Roofing { site, roof })))
        + plots.filter_map(plot => town.after(:sapling(plot)))
      for next in nexts {
        (after, forecast) = (spans(next), side_effects(town, next))
        stayed = before.count(span => after.has(span))
        expect footbridges_told(forecast, "It sprouts ") == after.size - stayed
        expect footbridges_told(forecast, "It takes the place of ") == before.size - stayed
        if stayed < min(before.size, after.size) { swaps += 1 }
      }

      town = rng.choice(nexts) else continue
    }
  }

  expect swaps > 0
}

test "the forecast names one newcomer who would find an empty room, and counts several" {
  set_time_limit(120s)
  var endings = Set<Text>()
  for seed in 1..=12 {
    var town = Game(Deal(seed), :free), rng = random.new(seed)
    for _ in 0..20 {
      roof = random_roof(edit rng)
      site = rng.choice(town.tree.open_sites()) else panic("a tree always has tips")
      next = town.after(:roof(Roofing { site, roof })) else continue
      known = town.lodging.tenants() + town.lodging.waiting
      newcomers = next.lodging.rooms[..town.lodging.rooms.size]
        .filter_map(room => room.tenant)
        .filter(tenant => not known.has(tenant))
      kinds = Set.of(newcomers.map(newcomer => newcomer.species))
      forecast = side_effects(town, next)
      match (newcomers.size, kinds.size) {
        (0, _) => expect not forecast.contains("empty")
        (1, _) => expect forecast.ends_with("{full_name(newcomers[0])} finds an empty room.")
        (count, 1) =>
          expect forecast.ends_with("{count} {newcomers[0].species.plural} find empty rooms.")
        (count, _) => expect forecast.ends_with("{count} newcomers find empty rooms.")
      }

      endings.add("{min(newcomers.size, 2)} of {min(kinds.size, 2)}")
      town = next
    }
  }

  expect endings.size == 4
}

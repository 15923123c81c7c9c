import random
import ./roofs { Roof }

test "a whole game that's been saved loads just as it was left" {
  (town, mode) = (each(1, 500, last_town), each(Mode.dealt, Mode.free))
  var game = Game(Deal(town), mode), rng = random.new(town)
  while not game.is_over() {
    site = rng.choice(game.tree.open_sites()) else panic("a tree always has tips")
    card = rng.below(game.hand.size)
    roof = Roof { shape: game.hand[card], is_flipped: rng.chance(0.5) }
    game.play(Move { site, roof, card: if rng.chance(0.5) { card } else { none } }) catch _ {
      continue
    }
  }

  loaded = json.decode<Diary>(json.encode(Diary { town, mode, moves: game.moves })).replay()
  expect loaded.moves == game.moves and loaded.hand == game.hand
  expect loaded.tree.still == game.tree.still and loaded.lodging == game.lodging
}

import random
import ./creatures { Species }
import ./outlines { Point }
import ./score { Score, score }
import ./tree { Obstacle }

const saltbox = Move { site: 0, roof: Roof { shape: :saltbox } }

fn creature(species: Species, size: Int, tolerance: Int) -> Creature {
  Creature { name: "{species.name} {size}", species, size, tolerance }
}

// The pool is over the left house of a saltbox, whose middle is at (-34,151, -159,151).
fn stacked_game(take crowd: List<Creature>) -> Game {
  deck: List<Shape> = [:gable, :saltbox, :barn, :lean_to, :cottage]
  Game(Deal { deck, crowd, pools: [Pool { center: Point { x: -60_000, y: -200_000 } }] }, :dealt)
}

fn tenants(game: Game) -> List<Text> { game.lodging.rooms.map(room => room.tenant?.name else "") }

test "a roof lets two rooms, draws a card, and earns more roofs if it reaches the sun" {
  bears = [creature(:bear, 4000, 0), creature(:bear, 2400, 30), creature(:bear, 2000, 30)]
  var game = stacked_game(bears + [creature(:cat, 300, 90), creature(:person, 900, 60)])
  game.play(saltbox)
  expect tenants(game) == ["bear 4000", "bear 2400", "person 900"]
  expect game.hand == [:gable, :lean_to, :barn]
  expect game.roofs_left() == 16 - 1 + 2
  expect score(game) == Score { residents: 8 + 8 + 5, sunshine: 8 }
}

test "the larger room is let first, whichever side it's on" {
  var game = stacked_game([4000, 300, 700].map(size => creature(:cat, size, 90)))
  game.play(Move { site: 0, roof: Roof { shape: :saltbox, is_flipped: each(false, true) } })
  expect tenants(game) == ["cat 4000", "cat 700", "cat 300"]
}

test "if nobody moves in, the first in line gives up, and a newcomer can take an empty room" {
  bears = List.filled_by(7, i => creature(:bear, 4000 - i, 0))
  var game = stacked_game(bears + [creature(:beetle, 60, 180)])
  game.play(saltbox)
  expect game.gave_up?.name == "bear 3999"
  expect tenants(game) == ["bear 4000", "beetle 60", ""]
}

test "a roof has to be in the hand, and to have somewhere to go" {
  var game = stacked_game([])
  expect game.play(Move { site: 0, roof: Roof { shape: :lean_to } }) fails Refusal.not_in_hand
  expect game.play(Move { ..saltbox, site: 1 }) fails Obstacle.no_site
}

test "a game ends, and the line is full all the way" {
  town = each(1..=3)
  var game = Game(Deal(town), each(Mode.dealt, Mode.free)), rng = random.new(town)
  while rng.choice(game.moves_to_try().filter(tried => game.has_room_for(tried))) is some(move) {
    game.play(move)
    expect game.lodging.waiting.size == line_length
  }

  expect game.is_over() and game.roofs_left() >= 0
  for site in game.tree.open_sites() {
    for roof in game.roofs_in_hand() { expect game.after(Move { site, roof }) is none }
  }
}

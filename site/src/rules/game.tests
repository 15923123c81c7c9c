import random
import ./creatures { Species }
import ./lodging { Room }
import ./outlines { Point }
import ./plan { House }
import ./score { Score, score }
import ./tree { Obstacle }

const saltbox = Move { site: 0, roof: Roof { shape: :saltbox } }

fn creature(species: Species, size: Int, tolerance: Int) -> Creature {
  Creature { name: "{species.name} {size}", species, size, tolerance }
}

// The pool is over the left house of a saltbox, whose middle is at (-34,151, -159,151).
fn stacked_game(take crowd: List<Creature>) -> Game {
  deck: List<Shape> = [:gable, :saltbox, :barn, :lean_to, :cottage]
  Game(Deal { deck, crowd, pools: [Pool { center: Point { x: -60_000, y: -200_000 } }] }, :dealt)
}

fn tenants(game: Game) -> List<Text> { game.lodging.rooms.map(room => room.tenant?.name else "") }

test "a roof lets two rooms, draws a card, and earns more roofs if it reaches the sun" {
  bears = [creature(:bear, 4000, 0), creature(:bear, 2400, 30), creature(:bear, 2000, 30)]
  var game = stacked_game(bears + [creature(:cat, 300, 90), creature(:person, 900, 60)])
  game.play(saltbox)
  expect tenants(game) == ["bear 4000", "bear 2400", "person 900"]
  expect game.hand == [:gable, :lean_to, :barn]
  expect game.roofs_left() == 16 - 1 + 2
  expect score(game) == Score { residents: 8 + 8 + 5, sunshine: 8 }
}

test "the larger room is let first, whichever side it's on" {
  var game = stacked_game([4000, 300, 700].map(size => creature(:cat, size, 90)))
  game.play(Move { site: 0, roof: Roof { shape: :saltbox, is_flipped: each(false, true) } })
  expect tenants(game) == ["cat 4000", "cat 700", "cat 300"]
}

test "if nobody moves in, the first in line gives up, and a newcomer can take an empty room" {
  bears = List.filled_by(7, i => creature(:bear, 4000 - i, 0))
  var game = stacked_game(bears + [creature(:beetle, 60, 180)])
  game.play(saltbox)
  expect game.gave_up?.name == "bear 3999"
  expect tenants(game) == ["bear 4000", "beetle 60", ""]
}

test "a roof has to be in the hand, and to have somewhere to go" {
  var game = stacked_game([])
  expect game.play(Move { site: 0, roof: Roof { shape: :lean_to } }) fails Refusal.not_in_hand
  expect game.play(Move { ..saltbox, card: each(-1, 0, 3) }) fails Refusal.not_in_hand
  expect game.play(Move { ..saltbox, site: 1 }) fails Obstacle.no_site
}

test "a game ends, and the line is full all the way" {
  town = each(1..=3)
  var game = Game(Deal(town), each(Mode.dealt, Mode.free)), rng = random.new(town)
  while rng.choice(game.moves_to_try().filter(tried => game.has_room_for(tried))) is some(move) {
    game.play(move)
    expect game.lodging.waiting.size == line_length
  }

  expect game.is_over() and game.roofs_left() >= 0
  for site in game.tree.open_sites() {
    for roof in game.roofs_in_hand() { expect game.after(Move { site, roof }) is none }
  }
}

// The rules of letting as README.md gives them, written without the help of a Lodging.
data Ledger { to_come: List<Creature>, line: List<Creature> = [], rooms: List<Room> = [] }

fn can_move_in(newcomer: Creature, room: Room) -> Bool {
  room.tenant is none and newcomer.size <= room.allowance and room.tilt <= newcomer.tolerance
}

fn Ledger.let_house(edit self, house: House) {
  room = Room { allowance: house.allowance, tilt: house.tilt() }
  hopefuls = @line.filter(waiter => can_move_in(waiter, room)).sorted_by(waiter => -waiter.size)
  @rooms.push(Room { ..room, tenant: hopefuls.first() })
  @line.retain(waiter => waiter != hopefuls.first())
}

fn Ledger.refill(edit self) {
  while @line.size < 6 {
    newcomer = @to_come.remove(0)
    match @rooms.find_where(room => can_move_in(newcomer, room)) {
      some(i) => @rooms[i].tenant = newcomer
      none => @line.push(newcomer)
    }
  }
}

test "all through a game, the rooms and the line agree with a plain ledger" {
  town = each(1, 7, 500, 99_999)
  var game = Game(Deal(town), each(Mode.dealt, Mode.free)), rng = random.new(town)
  var ledger = Ledger { to_come: Deal(town).crowd }
  ledger.refill()
  ledger.let_house(House { allowance: 10_000 })
  ledger.refill()
  while not game.is_over() {
    move = rng.choice(game.moves_to_try()) else panic("a game that isn't over has a move")
    game.play(move) catch _ { continue }
    for house in game.tree.plan.houses[ledger.rooms.size..] { ledger.let_house(house) }
    leaver = if ledger.line.size == 6 { some(ledger.line.remove(0)) } else { none }
    ledger.refill()
    expect game.gave_up == leaver
    expect game.lodging.rooms == ledger.rooms and game.lodging.waiting == ledger.line
  }
}

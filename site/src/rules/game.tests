import random
import ./creatures { Species }
import ./lodging { Room }
import ./outlines { Point }
import ./score { Score, score }

const saltbox = Roofing { site: 0, roof: Roof { shape: :saltbox } }

fn creature(species: Species, size: Int, tolerance: Int) -> Creature {
  Creature { name: "{species.name} {size}", species, size, tolerance }
}

// The pool is over the left house of a saltbox, whose middle is at (-34,151, -159,151).
fn stacked_game(take crowd: List<Creature>) -> Game {
  deck: List<Shape> = [:gable, :saltbox, :barn, :lean_to, :cottage]
  Game(Deal { deck, crowd, pools: [Pool { center: Point { x: -60_000, y: -200_000 } }] }, :dealt)
}

fn tenants(game: Game) -> List<Text> { game.lodging.rooms.map(room => room.tenant?.name else "") }

test "a roof lets two rooms, draws a card, and earns more roofs if it reaches the sun" {
  bears = [creature(:bear, 4000, 0), creature(:bear, 2400, 30), creature(:bear, 2000, 30)]
  var game = stacked_game(bears + [creature(:cat, 300, 90), creature(:person, 900, 60)])
  game.play(:roof(saltbox))
  expect tenants(game) == ["bear 4000", "bear 2400", "person 900"]
  expect game.hand == [:gable, :lean_to, :barn]
  expect game.roofs_left() == 16 - 1 + 2
  expect score(game) == Score { residents: 8 + 8 + 5, sunshine: 8 }
}

test "the larger room is let first, whichever side it's on" {
  var game = stacked_game([4000, 300, 700].map(size => creature(:cat, size, 90)))
  game.play(:roof(Roofing {
    site: 0,
    roof: Roof { shape: :saltbox, is_flipped: each(false, true) },
  }))

  expect tenants(game) == ["cat 4000", "cat 700", "cat 300"]
}

test "if nobody moves in, the first in line gives up, and a newcomer can take an empty room" {
  bears = List.filled_by(7, i => creature(:bear, 4000 - i, 0))
  var game = stacked_game(bears + [creature(:beetle, 60, 180)])
  game.play(:roof(saltbox))
  expect game.gave_up?.name == "bear 3999"
  expect tenants(game) == ["bear 4000", "beetle 60", ""]
}

test "a roof has to be in the hand, and to have somewhere to go" {
  var game = stacked_game([])
  expect game.play(:roof(Roofing {
    site: 0,
    roof: Roof { shape: :lean_to },
  })) fails Refusal.not_in_hand

  expect game.play(:roof(Roofing { ..saltbox, card: each(-1, 0, 3) })) fails Refusal.not_in_hand
  expect game.play(:roof(Roofing { ..saltbox, site: 1 })) fails Obstacle.no_site
}

test "a game ends, and the line is full all the way" {
  town = each(1..=3)
  var game = Game(Deal(town), each(Mode.dealt, Mode.free)), rng = random.new(town)
  while rng.choice(game.moves_to_try().filter(tried => game.has_room_for(tried))) is some(move) {
    game.play(move)
    expect game.lodging.waiting.size == line_length
  }

  expect game.is_over() and game.roofs_left() >= 0
  for site in game.tree.open_sites() {
    for roof in game.roofs_in_hand() { expect game.after(:roof(Roofing { site, roof })) is none }
  }

  expect Plot.all.all(plot => game.after(:sapling(plot)) is none)
}

// The rules of letting as README.md gives them, written without the help of a Lodging.
data Ledger { to_come: List<Creature>, line: List<Creature> = [], rooms: List<Room> = [] }

fn can_move_in(newcomer: Creature, room: Room) -> Bool {
  room.tenant is none and newcomer.size <= room.allowance and room.tilt <= newcomer.tolerance
}

fn Ledger.let_house(edit self, house: House) {
  room = Room { allowance: house.allowance, tilt: house.tilt() }
  hopefuls = @line.filter(waiter => can_move_in(waiter, room)).sorted_by(waiter => -waiter.size)
  @rooms.push(Room { ..room, tenant: hopefuls.first() })
  @line.retain(waiter => waiter != hopefuls.first())
}

fn Ledger.refill(edit self) {
  while @line.size < 6 {
    newcomer = @to_come.remove(0)
    match @rooms.find_where(room => can_move_in(newcomer, room)) {
      some(i) => @rooms[i].tenant = newcomer
      none => @line.push(newcomer)
    }
  }
}

fn Ledger.give_hammock(edit self, place: Int) {
  @line[place] = Creature { ..@line[place], tolerance: 180, has_hammock: true }
  for edit room in @rooms {
    if room.tenant is none and @line[place].size <= room.allowance {
      room.tenant = @line.remove(place)
      return
    }
  }
}

test "all through a game, the rooms and the line agree with a plain ledger" {
  set_time_limit(120s)
  town = each(1, 7, 500, 99_999)

  // From this move on, the hammock is offered to one in the line, until it's taken.
  first_offer = each(0, 10, 100)
  var game = Game(Deal(town), each(Mode.dealt, Mode.free)), rng = random.new(town)
  var ledger = Ledger { to_come: Deal(town).crowd }
  ledger.refill()
  ledger.let_house(House { allowance: 10_000 })
  ledger.refill()
  while not game.is_over() {
    move = if game.moves.size >= first_offer
        and game.hammock_recipient is none
        and rng.chance(0.5) {
      Move.hammock(rng.below(6))
    } else {
      rng.choice(game.moves_to_try()) else panic("a game that isn't over has a move")
    }

    game.play(move) catch _ { continue }
    if move is :hammock(place) { ledger.give_hammock(place) }
    for house in game.tree.plan.houses[ledger.rooms.size..] { ledger.let_house(house) }
    leaver = if move is :roof(_) and ledger.line.size == 6 {
      some(ledger.line.remove(0))
    } else {
      none
    }

    ledger.refill()
    expect game.gave_up == leaver
    expect game.lodging.rooms == ledger.rooms and game.lodging.waiting == ledger.line
  }

  expect (game.hammock_recipient is none) == (first_offer == 100)
}

// This plays at random, and keeps its own count of the seeds, the roofs left and the cards.
test "all through a game, the seeds and the cards agree with a plain count" {
  set_time_limit(120s)
  (town, mode) = (each(2, 7, 500), each(Mode.dealt, Mode.free))
  var game = Game(Deal(town), mode), rng = random.new(town), hand = copy game.hand
  var roofs = 0, saplings = 0
  while rng.choice(game.moves_to_try()) is some(move) and not game.is_over() {
    game.play(move) catch _ { continue }
    match move {
      :roof(roofing) => {
        spent = hand.find(roofing.roof.shape) else panic("it was in the hand")
        if mode == :dealt { hand[spent] = game.deal.deck[3 + roofs] }
        roofs += 1
      }
      :sapling(_) => saplings += 1
      :hammock(_) => {}
    }

    pools = game.pools_reached()
    (earned, supply) = match mode {
      :dealt => (Int(roofs >= 10) + Int(pools == 4), 16 + 2 * pools)
      :free => (4, 60)
    }

    expect game.seeds() == earned - saplings and game.seeds() >= 0
    expect game.roofs_left() == supply - roofs - saplings and game.hand == hand
  }

  expect saplings > 0
}

// Every card is this shape, and the one pool is over the far left plot's first branches.
fn game_of(shape: Shape) -> Game {
  pools: List<Pool> = [Pool { center: Point { x: -350_000, y: -150_000 } }]
  Game(Deal { deck: List.filled(30, shape), crowd: [], pools }, :dealt)
}

fn grow_roofs(edit game: Game, count: Int) {
  for _ in 0..count {
    game.play(game.next_shoot(Roof { shape: :gable }) else panic("no roof fits"))
  }
}

test "a sapling needs a seed, and its branches can reach the last pool and earn another" {
  var game = game_of(:gable)
  grow_roofs(edit game, 9)
  expect game.play(:sapling(:far_left)) fails Refusal.no_seed
  grow_roofs(edit game, 1)
  game.play(:sapling(:far_left))
  expect (game.seeds(), game.roofs_left()) == (0, 5)

  // The sapling is now the largest house that has no roof.
  grow_roofs(edit game, 1)
  expect game.is_sunny(22) and (game.seeds(), game.roofs_left()) == (1, 6)
  expect game.play(:sapling(:far_left)) fails Obstacle.no_site
}

test "a sapling doesn't count toward the tenth roof" {
  pools: List<Pool> = [Pool { center: Point { x: 0, y: -150_000 } }]
  var game = Game(Deal { deck: List.filled(30, Shape.gable), crowd: [], pools }, :dealt)
  grow_roofs(edit game, 1)
  game.play(:sapling(:far_right))
  grow_roofs(edit game, 8)
  expect game.moves.size == 10 and game.seeds() == 0
  grow_roofs(edit game, 1)
  expect game.seeds() == 1
}

test "a seed can't be planted once the roofs have run out" {
  var game = game_of(:gable)
  grow_roofs(edit game, 16)
  expect game.seeds() == 1 and game.is_over()
  expect game.play(:sapling(:far_right)) fails Refusal.out_of_roofs
}

// So somebody always moves in, and the rule that the first gives up can't arise.
test "a sapling's room suits everyone who may come" (town: deal.TownNumber) {
  expect Deal(town).crowd.all(comer => Room { allowance: 4900, tilt: 0 }.suits(comer))
}

// Each pool is on the first house, so there are two seeds and more roofs than can be used.
test "when no roof fits, night waits for as long as a seed can be planted" {
  pools = List.filled(60, Pool { center: Point { x: 0, y: -50_000 } })
  var game = Game(Deal { deck: List.filled(150, Shape.lean_to), crowd: [], pools }, :dealt)
  for place in [Plot.far_right, Plot.near_right] {
    while game.next_shoot(Roof { shape: :lean_to }) is some(move) { game.play(move) }
    expect not game.is_over()
    game.play(:sapling(place))
  }

  while game.next_shoot(Roof { shape: :lean_to }) is some(move) { game.play(move) }
  expect game.is_over() and game.roofs_left() > 0 and game.seeds() == 0
}

test "the hammock is given once, to someone in the line who has a tilt limit" {
  crowd = [creature(:bear, 4000, 0), creature(:beetle, 60, 180), creature(:cat, 300, 90)]
  var game = stacked_game(crowd + [creature(:person, 900, 40)])
  expect game.play(:hammock(each(-1, 3))) fails Refusal.not_in_line
  expect game.play(:hammock(0)) fails Refusal.needs_no_hammock
  game.play(:hammock(1))
  expect game.play(:hammock(each(1, 2))) fails Refusal.no_hammock
  expect game.lodging.waiting.map(waiter => (waiter.size, waiter.tolerance, waiter.has_hammock))
    == [(60, 180, false), (300, 180, true), (900, 40, false)]
}

test "the hammock can be given before the last roof, and not after nightfall" {
  bears = List.filled_by(40, i => creature(:bear, 4000 - i, 0))
  var game = Game(Deal { deck: List.filled(30, Shape.gable), crowd: bears, pools: [] }, :dealt)
  grow_roofs(edit game, 15)
  expect game.after(:hammock(0))?.roofs_left() == 1
  grow_roofs(edit game, 1)
  expect game.play(:hammock(0)) fails Refusal.out_of_roofs
}

test "the hammock can't be given after a night that fell with roofs left" {
  pools = List.filled(60, Pool { center: Point { x: 0, y: -50_000 } })
  bears = List.filled_by(200, i => creature(:bear, 4000 - i, 0))
  var game = Game(Deal { deck: List.filled(150, Shape.lean_to), crowd: bears, pools }, :dealt)
  while game.moves_to_try().first_where(tried => game.has_room_for(tried)) is some(move) {
    game.play(move)
  }

  expect game.roofs_left() > 0 and game.lodging.waiting.size == line_length
  expect game.play(:hammock(0)) fails Refusal.no_hammock
}

// The saltbox's rooms have 7,500 tiles at 30° and 2,500 at 60°.
test "whoever gets the hammock takes the oldest empty room that was only too steep" {
  bears = List.filled_by(8, i => creature(:bear, 2400 - i, 0))
  var game = stacked_game(bears + [creature(:cat, 300, 90), creature(:cat, 400, 90)])
  game.play(:roof(saltbox))
  expect tenants(game) == ["bear 2400", "", ""] and game.gave_up?.size == 2399
  game.play(:hammock(2))
  expect tenants(game) == ["bear 2400", "bear 2396", "cat 300"] and game.gave_up is none
  expect game.lodging.waiting.map(waiter => waiter.size) == [2398, 2397, 2395, 2394, 2393, 400]
}

// The town that's being played, and the move that the player is weighing.
import locale
import storage
import time
import ./chimes
import ./rules/creatures { Creature }
import ./rules/deal { TownNumber }
import ./rules/diary { Bests, Diary, town_of_the_day }
import ./rules/game { Game, Mode, Move, Roofing }
import ./rules/plots { Plot }
import ./rules/roofs { Roof }
import ./rules/score { score }
import ./rules/tree { Obstacle }

// Where a move is made: a roof goes on a house, and a sapling on a plot.
pub type Target = house(Int) | plot(Plot)

var first_town = todays_town()

live saved =
  storage.slot("square-houses.town", Diary { town: @first_town }, on.outside_change: load())

live bests = storage.slot("square-houses.best", Bests {})

pub var town = @saved.value.replay()
pub var number = @saved.value.town

// The chosen card's place in the hand.
pub var card = 0
pub var is_flipped = false

// While a seed is chosen in place of the card, the targets are the plots and not the houses.
pub var holds_seed = false

// Where the chosen roof or seed is being tried.
pub var aim: Target? = none

// In free building, the town can be left to grow by itself.
pub var is_growing = false

pub live roof = Roof { shape: @town.hand[@card], is_flipped: @is_flipped }
pub live points = score(@town)
pub live best = @bests.value.by_town.get(@number) else 0
pub live is_over = @town.is_over()
pub live has_hammock_to_give = @town.hammock_recipient is none and not @is_over

// While there's an aim, it has either an obstacle or a preview.
pub live obstacle = if @aim is some(target) { obstacle_at(target) } else { none }
pub live preview = if @aim is some(target) { @town.after(move_at(target)) } else { none }
pub live shown = @preview else @town
pub live gain = @preview.map(next => score(next).total() - @points.total())

fn move_at(target: Target) -> Move {
  match target {
    :house(site) => :roof(Roofing { site, roof: @roof, card: @card })
    :plot(plot) => :sapling(plot)
  }
}

pub fn obstacle_at(target: Target) -> Obstacle? { @town.obstacle(move_at(target)) }

pub fn todays_town() -> TownNumber {
  now = Clock.now()
  town_of_the_day(locale.local_date(now) else time.date(now))
}

// Choosing the chosen card again turns it round.
pub fn choose_card(place: Int) {
  if place == @card and not @holds_seed { flip() } else { @card = place }
  hold_seed(false)
}

pub fn choose_seed() {
  if @town.seeds() > 0 and not @is_over { hold_seed(true) }
}

fn hold_seed(is_held: Bool) {
  if is_held != @holds_seed { @aim = none }
  @holds_seed = is_held
}

pub fn flip() { @is_flipped = not @is_flipped }
pub fn aim_at(target: Target?) { @aim = target }

// Returns whether it was built. A move that's refused leaves the aim there, to show why.
pub fn build(target: Target) -> ignorable Bool {
  next = @town.after(move_at(target)) else {
    @aim = target
    return false
  }

  move_on_to(next)
}

// The card, the seed and the aim all stay as they are.
pub fn give_hammock(creature: Creature) {
  place = @town.lodging.waiting.find(creature) else return
  next = @town.after(:hammock(place)) else return
  if save(diary_of(next)) { @town = next }
}

fn move_on_to(take next: Game) -> Bool {
  if not save(diary_of(next)) { return false }
  @town = next
  chimes.ring(@town.newest_houses().map(house => @town.lodging.rooms[house].allowance))
  @aim = none
  if @town.has_just_planted() or @is_over { @holds_seed = false }
  if @is_over and @town.mode == :dealt { record_score(@number, @points.total()) }
  true
}

fn record_score(town: Int, total: Int) {
  @bests.change(it => it.by_town[town] = max(it.by_town.get(town) else 0, total))
}

pub fn toggle_growing() { @is_growing = not @is_growing }

task grow {
  run while @is_growing

  while @town.next_shoot(@roof) is some(move) {
    next = @town.after(move) else panic("a shoot was chosen that can't be played")
    if not move_on_to(next) { break }
    await sleep(350ms)
  }

  @is_growing = false
}

pub fn undo() {
  var earlier = diary_of(@town)
  last = earlier.moves.pop() else return
  if not save(earlier) { return }
  chosen = (@card, @holds_seed)
  open(earlier)

  // The roof or the seed goes back to the hand just as it was held, and the hammock took neither.
  match last {
    :roof(roofing) => {
      @card = @town.card_for(roofing) else panic("a roof was played that wasn't in the hand")
      @is_flipped = roofing.roof.is_flipped
    }
    :sapling(_) => choose_seed()
    :hammock(_) => (@card, @holds_seed) = chosen
  }
}

// Returns whether it was planted.
pub fn start(town: TownNumber, mode: Mode) -> Bool {
  fresh = Diary { town, mode }
  if not save(fresh) { return false }
  open(fresh)
  true
}

fn diary_of(game: Game) -> Diary { Diary { town: @number, mode: game.mode, moves: game.moves } }

// A tab that's been frozen may have missed another tab's saves. This then saves nothing and returns
// false, and the slot reports the newer town as an outside change.
fn save(entry: Diary) -> Bool {
  seen = @saved.value
  @saved.change(it => {
    if it != seen { return false }
    it = copy entry
    true
  })
}

fn load() { open(@saved.value) }

fn open(entry: Diary) {
  @town = entry.replay()
  @number = entry.town
  @card = 0
  @holds_seed = false
  @aim = none
  @is_growing = false
}

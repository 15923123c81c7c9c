// The town that's being played, and the move that the player is weighing.
import locale
import storage
import time
import ./chimes
import ./rules/deal { TownNumber }
import ./rules/diary { Bests, Diary, town_of_the_day }
import ./rules/game { Game, Mode, Move, Roofing }
import ./rules/roofs { Roof }
import ./rules/score { score }

var first_town = todays_town()

live saved =
  storage.slot("square-houses.town", Diary { town: @first_town }, on.outside_change: load())

live bests = storage.slot("square-houses.best", Bests {})

pub var town = @saved.value.replay()
pub var number = @saved.value.town

// The chosen card's place in the hand.
pub var card = 0
pub var is_flipped = false

// The house that the chosen roof is being tried on.
pub var aim: Int? = none

// In free building, the town can be left to grow by itself.
pub var is_growing = false

pub live roof = Roof { shape: @town.hand[@card], is_flipped: @is_flipped }
pub live points = score(@town)
pub live best = @bests.value.by_town.get(@number) else 0
pub live is_over = @town.is_over()

// While there's an aim, it has either an obstacle or a preview.
pub live obstacle = if @aim is some(site) { @town.tree.obstacle(site, @roof) } else { none }
pub live preview = if @aim is some(site) { @town.after(move_at(site)) } else { none }
pub live shown = @preview else @town
pub live gain = @preview.map(next => score(next).total() - @points.total())

fn move_at(site: Int) -> Move { :roof(Roofing { site, roof: @roof, card: @card }) }

pub fn todays_town() -> TownNumber {
  now = Clock.now()
  town_of_the_day(locale.local_date(now) else time.date(now))
}

// Choosing the chosen card again turns it round.
pub fn choose_card(place: Int) {
  if place == @card { flip() } else { @card = place }
}

pub fn flip() { @is_flipped = not @is_flipped }
pub fn aim_at(site: Int?) { @aim = site }

// Returns whether it was built. A roof that's refused leaves the aim on that house, to show why.
pub fn build(site: Int) -> ignorable Bool {
  next = @town.after(move_at(site)) else {
    @aim = site
    return false
  }

  move_on_to(next)
}

fn move_on_to(take next: Game) -> Bool {
  if not save(diary_of(next)) { return false }
  @town = next
  rooms = @town.lodging.rooms
  chimes.ring(rooms[rooms.size - 2..].map(room => room.allowance))
  @aim = none
  if @is_over and @town.mode == :dealt { record_score(@number, @points.total()) }
  true
}

fn record_score(town: Int, total: Int) {
  @bests.change(it => it.by_town[town] = max(it.by_town.get(town) else 0, total))
}

pub fn toggle_growing() { @is_growing = not @is_growing }

task grow {
  run while @is_growing

  while @town.next_shoot(@roof) is some(move) {
    next = @town.after(move) else panic("a shoot was chosen that can't be played")
    if not move_on_to(next) { break }
    await sleep(350ms)
  }

  @is_growing = false
}

pub fn undo() {
  var earlier = diary_of(@town)
  last = earlier.moves.pop() else return
  if not save(earlier) { return }
  open(earlier)

  // The roof goes back to the hand just as it was held.
  :roof(roofing) = last else return
  @card = @town.card_for(roofing) else panic("a roof was played that wasn't in the hand")
  @is_flipped = roofing.roof.is_flipped
}

// Returns whether it was planted.
pub fn start(town: TownNumber, mode: Mode) -> Bool {
  fresh = Diary { town, mode }
  if not save(fresh) { return false }
  open(fresh)
  true
}

fn diary_of(game: Game) -> Diary { Diary { town: @number, mode: game.mode, moves: game.moves } }

// A tab that's been frozen may have missed another tab's saves. This then saves nothing and returns
// false, and the slot reports the newer town as an outside change.
fn save(entry: Diary) -> Bool {
  seen = @saved.value
  @saved.change(it => {
    if it != seen { return false }
    it = copy entry
    true
  })
}

fn load() { open(@saved.value) }

fn open(entry: Diary) {
  @town = entry.replay()
  @number = entry.town
  @card = 0
  @aim = none
  @is_growing = false
}

// What's saved of a town. Loading plays its moves again, so even a save that's been edited by hand
// can't hold a town that breaks the rules.
import json { Json }
import time
import ./deal { Deal, TownNumber, last_town }
import ./game { Game, Mode, Move, Roofing }

pub data Diary { town: TownNumber, mode: Mode = :dealt, moves: List<Move> = [] }

pub Diary is Json {
  is_saved = true
  version = 2

  fn upgrade(take old: DiaryV1) -> Diary {
    Diary { town: old.town, mode: old.mode, moves: old.moves.map(roofing => Move.roof(roofing)) }
  }
}

// This is what was saved before there were saplings.
data DiaryV1 { town: TownNumber, mode: Mode = :dealt, moves: List<Roofing> = [] }
pub DiaryV1 is Json

pub data Bests { by_town: Map<Int, Int> = Map() }
pub Bests is Json

// This stops at the first move that isn't allowed.
pub fn Diary.replay(self) -> Game {
  claim result.mode == @mode and result.moves.is_prefix_of(@moves)
  claim identical(result.deal, Frozen.of(Deal(@town)))

  // No move is left out unless it, or one before it, is refused.
  claim if @moves.get(result.moves.size) is some(next) { not result.allows(next) }

  var game = Game(Deal(@town), @mode)
  for turn, move in @moves {
    // Without this, the proof needs a long search.
    invariant game.moves == @moves[..turn]

    game.play(move) catch _ { break }
  }

  game
}

// Town 1 is for New Year's Day of 2027, and each day has the next.
pub fn town_of_the_day(day: time.Date) -> TownNumber {
  first_day = time.Date { year: 2027, month: 1, day: 1 }
  (Int(day.day_number()) - first_day.day_number()).floor_mod(last_town) + 1
}

expect town_of_the_day(time.Date { year: 2027, month: 2, day: 1 }) == 32
expect town_of_the_day(time.Date { year: 2026, month: 12, day: 31 }) == last_town

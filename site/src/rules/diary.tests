import random
import ./plots { Plot }
import ./roofs { Roof }

test "a whole game that's been saved loads just as it was left" {
  (town, mode) = (each(1, 500, last_town), each(Mode.dealt, Mode.free))
  var game = Game(Deal(town), mode), rng = random.new(town)
  while not game.is_over() {
    if rng.chance(0.2) {
      game.play(:sapling(Plot.all[rng.below(Plot.all.size)])) catch _ { continue }
    }

    if rng.chance(0.2) { game = game.after(:hammock(rng.below(6))) else game }

    site = rng.choice(game.tree.open_sites()) else panic("a tree always has tips")
    card = rng.below(game.hand.size)
    roof = Roof { shape: game.hand[card], is_flipped: rng.chance(0.5) }
    game.play(:roof(Roofing {
      site,
      roof,
      card: if rng.chance(0.5) { card } else { none },
    })) catch _ {
      continue
    }
  }

  loaded = json.decode<Diary>(json.encode(Diary { town, mode, moves: game.moves })).replay()
  expect loaded.moves == game.moves and loaded.hand == game.hand
  expect loaded.tree.still == game.tree.still and loaded.lodging == game.lodging
  expect loaded.seeds() == game.seeds() and game.tree.plan.saplings() > 0
  expect loaded.hammock_recipient == game.hammock_recipient and game.hammock_recipient is not none
}

const saved_barn = `{"site":0,"roof":{"shape":"barn","is_flipped":true},"card":2}`
const barn = Roofing { site: 0, roof: Roof { shape: :barn, is_flipped: true }, card: 2 }

test "a sapling is saved as its plot, among the roofs" {
  text = `{"stet_version":2,"town":7,"mode":"free","moves":[` + saved_barn + `,"far_left"]}`
  diary = Diary { town: 7, mode: :free, moves: [:roof(barn), :sapling(:far_left)] }
  expect json.decode<Diary>(text) == diary and json.encode(diary) == text
}

test "the hammock is saved as a place in the line" {
  text = `{"stet_version":2,"town":7,"mode":"free","moves":[3,` + saved_barn + "]}"
  diary = Diary { town: 7, mode: :free, moves: [:hammock(3), :roof(barn)] }
  expect json.decode<Diary>(text) == diary and json.encode(diary) == text
}

test "a save from before there were saplings has the same roofs" {
  text = `{"town":7,"mode":"free","moves":[` + saved_barn + "]}"
  expect json.decode<Diary>(text) == Diary { town: 7, mode: :free, moves: [:roof(barn)] }
}

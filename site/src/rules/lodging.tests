const bear = Creature { name: "Bruno", species: :bear, size: 3000, tolerance: 25 }
const person = Creature { name: "Ada", species: :person, size: 1000, tolerance: 50 }
const cat = Creature { name: "Miso", species: :cat, size: 400, tolerance: 100 }
const twin = Creature { ..cat, name: "Pip" }

fn tenant_of(allowance: Int, tilt: Int) -> Text {
  var lodging = Lodging([cat, bear, twin, person])
  lodging.open_room(allowance, tilt)
  lodging.rooms[0].tenant?.name else "nobody"
}

test "a creature takes a room that's just at its limits, and no worse" {
  expect tenant_of(3000, 25) == "Bruno"
  expect tenant_of(2999, 25) == "Ada"
  expect tenant_of(3000, 26) == "Ada"
  expect tenant_of(399, 0) == "nobody"
  expect tenant_of(10_000, 101) == "nobody"
}

test "of two the same size, the one who came first gets the room" {
  expect tenant_of(500, 0) == "Miso"
}

test "a newcomer takes the oldest empty room that suits it" {
  var lodging = Lodging([bear])
  for allowance in [300, 500, 900] { lodging.open_room(allowance, 60) }
  lodging.welcome(person)
  lodging.welcome(cat)
  expect lodging.rooms.map(is_let) == [false, true, false]
  expect lodging.waiting == [bear, person]
}

test "the first in line gives up, if there's anyone" {
  var lodging = Lodging([bear, cat])
  expect lodging.give_up() == bear
  expect lodging.give_up() == cat
  expect lodging.give_up() is none
}

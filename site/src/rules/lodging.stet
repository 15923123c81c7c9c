// Who lives in which room, and who's still waiting.
import ./creatures { Creature }

pub data Room { allowance: Int, tilt: Int, tenant: Creature? = none }

pub fn Room.suits(self, creature: Creature) -> Bool {
  // The other claims rest on this, so it mustn't turn anyone away for any other reason.
  claim result or creature.size > @allowance or @tilt > creature.tolerance

  creature.size <= @allowance and @tilt <= creature.tolerance
}

// Whether this is still the same room, with the same tenant if it had one.
pub spec fn Room.carries_on(self, before: Room) -> Bool {
  @allowance == before.allowance
    and @tilt == before.tilt
    and (before.tenant is none or @tenant == before.tenant)
}

// The first in `waiting` has waited longest.
pub type Lodging { pub readonly rooms: List<Room>, pub readonly waiting: List<Creature> }
  // Nobody lives in a room that's too small or too steep for them.
  claim every room in @rooms {
    if room.tenant is some(tenant) {
      tenant.size <= room.allowance and room.tilt <= tenant.tolerance
    }
  }
  // Nobody is left waiting while a room that would suit them stands empty.
  claim every room in @rooms {
    if room.tenant is none {
      every creature in @waiting { not room.suits(creature) }
    }
  }

pub fn Lodging.new(take waiting: List<Creature>) -> Lodging { Lodging { rooms: [], waiting } }

pub fn Lodging.tenants(self) -> List<Creature> { @rooms.filter_map(room => room.tenant) }

// How many rooms and places in the line this creature has.
pub spec fn Lodging.places_of(self, creature: Creature) -> Int {
  @rooms.count(room => room.tenant == creature) + @waiting.count_of(creature)
}

// Whether the creature at `place` is the largest that the room suits, and the first of that size.
pub spec fn has_first_claim(waiting: [Creature], place: Int, room: Room) -> Bool {
  0 <= place < waiting.size and room.suits(waiting[place]) and every i, other in waiting {
    if room.suits(other) {
      other.size < waiting[place].size or (other.size == waiting[place].size and place <= i)
    }
  }
}

// The place of whoever has first claim on this room. Its present tenant makes no difference.
spec fn claimant(line: [Creature], room: Room) -> Int? {
  claim match result {
    some(place) => has_first_claim(line, place, room)
    none => every place in 0..line.size { not has_first_claim(line, place, room) }
  }

  range_list(0, line.size).first_where(place => has_first_claim(line, place, room))
}

// Whether this room went to the largest in the line that it suits, if it suits any.
pub spec fn Room.went_to_largest(self, line: [Creature]) -> Bool {
  if line.any(creature => @suits(creature)) {
    claimant(line, self) is some(place) and @tenant == line[place]
  }
}

// The line as it's left once this room has been offered to it.
pub spec fn Room.leaves_waiting(self, line: [Creature]) -> [Creature] {
  if claimant(line, self) is some(place) { line[..place] + line[place + 1..] } else { line }
}

fn largest_suited(waiting: [Creature], room: Room) -> Int? {
  claim match result {
    some(place) => has_first_claim(waiting, place, room)
    none => every creature in waiting { not room.suits(creature) }
  }

  var best: Int? = none
  for place, creature in waiting {
    if not room.suits(creature) { continue }
    if best is some(rival) and waiting[rival].size >= creature.size { continue }
    best = place
  }

  best
}

// A new room goes to the largest waiting creature that fits it and can tolerate its tilt.
pub fn Lodging.open_room(edit self, allowance: Int, tilt: Int) {
  spec line = old @waiting
  spec empty = Room { allowance, tilt }
  claim if line.any(creature => empty.suits(creature)) {
    any place in 0..line.size {
      has_first_claim(line, place, empty)
        and @rooms == old @rooms + [Room { allowance, tilt, tenant: line[place] }]
        and @waiting == line[..place] + line[place + 1..]
    }
  } else {
    @rooms == old @rooms + [empty] and @waiting == line
  }

  claim @rooms.last() is some(opened)
    and opened.went_to_largest(line)
    and @waiting == opened.leaves_waiting(line)
  claim every creature: Creature { @places_of(creature) == (old self).places_of(creature) }

  var room = Room { allowance, tilt }
  if largest_suited(@waiting, room) is some(place) { room.tenant = @waiting.remove(place) }
  @rooms.push(room)
}

// A newcomer takes the oldest empty room that suits it, or else joins the line. It can't be taking
// a room from anyone larger, since an empty room suits nobody who's waiting.
pub fn Lodging.welcome(edit self, take newcomer: Creature) {
  claim @rooms.size == old @rooms.size
  claim every i, room in old @rooms {
    @rooms[i] == room or (room.tenant is none and @rooms[i] == Room { ..room, tenant: newcomer })
  }

  // The newcomer ends up in just one place.
  spec were_let = (old @rooms).count(is_let)
  claim (@rooms.count(is_let) == were_let + 1 and @waiting == old @waiting)
    or (@rooms.count(is_let) == were_let and @waiting == old @waiting + [newcomer])
  claim every creature: Creature {
    @places_of(creature) == (old self).places_of(creature) + Int(creature == newcomer)
  }

  // It passes no older room that's empty and would suit it.
  claim every i, room in old @rooms {
    if @rooms[i] != room {
      every older in 0..i { is_let(@rooms[older]) or not @rooms[older].suits(newcomer) }
    }
  }

  match @oldest_vacancy(newcomer) {
    some(i) => @rooms[i].tenant = newcomer
    none => @waiting.push(newcomer)
  }
}

fn Lodging.oldest_vacancy(self, creature: Creature) -> Int? {
  @rooms.find_where(room => not is_let(room) and room.suits(creature))
}

// Whether this room is empty and has the tiles that this creature needs, whatever its tilt.
pub spec fn Room.has_space_for(self, creature: Creature) -> Bool {
  @tenant is none and creature.size <= @allowance
}

// The creature at `place` keeps that place, unless an empty room suits it now. It then takes the
// oldest such room, as a newcomer would.
pub fn Lodging.give_hammock(edit self, place: Int) {
  proved require 0 <= place < @waiting.size
  spec line = old @waiting
  spec holder = line[place].in_hammock()
  claim @rooms.size == old @rooms.size
  claim match (old self).oldest_vacancy(holder) {
    some(i) => @rooms[i].tenant == holder and @waiting == line[..place] + line[place + 1..]
    none => @waiting == line[..place] + [holder] + line[place + 1..]
  }

  claim every i, room in old @rooms {
    @rooms[i] == room or (room.tenant is none and @rooms[i] == Room { ..room, tenant: holder })
  }

  claim every creature: Creature {
    @places_of(creature) + Int(creature == line[place])
      == (old self).places_of(creature) + Int(creature == holder)
  }

  given = @waiting[place].in_hammock()
  match @oldest_vacancy(given) {
    some(i) => {
      @rooms[i].tenant = given
      _ = @waiting.remove(place)
    }
    none => @waiting[place] = given
  }
}

pub fn is_let(room: Room) -> Bool { room.tenant is not none }

// Whoever has waited longest gives up, and is returned.
pub fn Lodging.give_up(edit self) -> Creature? {
  claim @rooms == old @rooms
  claim match result {
    some(leaver) => old @waiting == [leaver] + @waiting
    none => (old @waiting).is_empty() and @waiting.is_empty()
  }

  if @waiting.is_empty() { none } else { @waiting.remove(0) }
}

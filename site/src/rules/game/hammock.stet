// Giving the hammock to someone in the line: what that promises, and how it's done.
part of game

// Giving it builds nothing and spends nothing, and nobody gives up.
spec fn Game.keeps_hammock_promises(self, before: Game, place: Int) -> Bool {
  @is_first_gift(before, place)
    and @has_placed_holder(before, place)
    and identical(@tree, before.tree)
    and @has_spent_no_card(before)
    and @roofs_left() == before.roofs_left()
    and @seeds() == before.seeds()
    and @departed == before.departed
}

// It goes to whoever was at that place, and is never taken from someone else.
spec fn Game.is_first_gift(self, before: Game, place: Int) -> Bool {
  waiter = before.lodging.waiting.get(place) else return false
  before.hammock_recipient is none and @hammock_recipient == waiter
}

// Whoever gets it takes the oldest empty room that has the tiles, however steep that is. If there's
// none, it keeps its place in the line. The others keep their order.
spec fn Game.has_placed_holder(self, before: Game, place: Int) -> Bool {
  (line, rooms) = (before.lodging.waiting, before.lodging.rooms)
  waiter = line.get(place) else return false
  holder = waiter.in_hammock()
  match rooms.find_where(room => room.has_space_for(holder)) {
    some(i) => @lodging.rooms.get(i)?.tenant == holder
      and (line[..place] + line[place + 1..]).is_prefix_of(@lodging.waiting)
    none => @lodging.waiting == line[..place] + [holder] + line[place + 1..]
  }
}

fn Game.give_hammock(edit self, place: Int) {
  if @hammock_recipient is not none or @is_over() { fail Refusal.no_hammock }
  waiter = @lodging.waiting.get(place) else fail Refusal.not_in_line
  if not waiter.has_tilt_limit() { fail Refusal.needs_no_hammock }

  @hammock_recipient = waiter
  @lodging.give_hammock(place)
  @gave_up = none

  @moves.push(:hammock(place))
  fill_line(edit @lodging, @deal.crowd, edit @arrivals)
}

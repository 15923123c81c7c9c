// Putting a roof on a house: what that promises, and how it's done.
part of game

// The roof that was asked for goes on the house that was asked for, spends its card, lets two
// rooms, and neither gives the hammock nor takes it back.
spec fn Game.keeps_roof_promises(self, before: Game, roofing: Roofing) -> Bool {
  @tree.plan.has_grown_from(before.tree.plan, roofing.site, roofing.roof)
    and @has_replaced_card(before, roofing)
    and @has_let_both_rooms(before)
    and @hammock_recipient == before.hammock_recipient
}

// The card that was chosen is replaced by the next one dealt, and the others stay where they are.
spec fn Game.has_replaced_card(self, before: Game, roofing: Roofing) -> Bool {
  spent = roofing.card else before.hand.find(roofing.roof.shape)
  @hand.size == before.hand.size and every place, shape in before.hand {
    if @mode == :dealt and place == spent {
      @deal.deck.get(hand_size + before.roofs_built()) == @hand[place]
    } else {
      @hand[place] == shape
    }
  }
}

// The larger room is offered to the line just as the player saw it, and then the smaller room is
// offered to those who are left. The rest keep their order, ahead of any newcomers, except that the
// first gives up if a full line was passed over.
spec fn Game.has_let_both_rooms(self, before: Game) -> Bool {
  line = before.lodging.waiting
  first = @lodging.rooms.get(before.lodging.rooms.size) else return false
  second = @lodging.rooms.get(before.lodging.rooms.size + 1) else return false
  rest = second.leaves_waiting(first.leaves_waiting(line))
  first.went_to_largest(line)
    and second.went_to_largest(first.leaves_waiting(line))
    and if rest.size == line_length {
      @gave_up == line[0] and line[1..].is_prefix_of(@lodging.waiting)
    } else {
      @gave_up is none and rest.is_prefix_of(@lodging.waiting)
    }
}

fn Game.build_roof(edit self, roofing: Roofing) {
  spec before = old self

  card = @card_for(roofing) else fail Refusal.not_in_hand
  (next_card, first_new) = (hand_size + @roofs_built(), @tree.plan.houses.size)
  @tree.grow(roofing.site, roofing.roof)
  proof pools_stay_reached(before.tree.still.frames, @tree.still.frames, @deal.pools)
  if @mode == :dealt { @hand[card] = @deal.deck[next_card] }

  (larger, smaller) = (@tree.plan.houses[first_new], @tree.plan.houses[first_new + 1])
  @lodging.open_room(larger.allowance, larger.tilt())
  @lodging.open_room(smaller.allowance, smaller.tilt())

  // Otherwise a line of bears could block the town for good once the large rooms had run out.
  @gave_up = if @lodging.waiting.size == line_length { @lodging.give_up() } else { none }
  if @gave_up is some(leaver) { @departed = proof_only(@departed + [leaver]) }

  @moves.push(:roof(roofing))
  fill_line(edit @lodging, @deal.crowd, edit @arrivals)
}

// The place of the card that this move would spend, or none if that isn't in the hand. A move that
// names no card spends the first of its shape.
pub fn Game.card_for(self, move: Roofing) -> Int? {
  claim if result is some(place) { @hand.get(place) == move.roof.shape }

  // A shape that's in the hand is refused only if the move names another card for it.
  claim if result is none and @hand.has(move.roof.shape) {
    move.card is some(named) and @hand.get(named) != move.roof.shape
  }

  chosen = move.card else return @hand.find(move.roof.shape)
  if @hand.get(chosen) == move.roof.shape { chosen } else { none }
}

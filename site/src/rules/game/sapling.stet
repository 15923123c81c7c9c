// Planting a sapling on a plot: what that promises, and how it's done.
part of game

// It goes on the plot that was asked for, spends no card, makes nobody give up, and neither gives
// the hammock nor takes it back.
spec fn Game.keeps_sapling_promises(self, before: Game, plot: Plot) -> Bool {
  @tree.plan.has_sprouted_from(before.tree.plan, plot)
    and @has_spent_no_card(before)
    and @has_let_sapling(before)
    and @gave_up is none
    and @hammock_recipient == before.hammock_recipient
}

// Its room is offered to the line as the player saw it. The rest keep their order, ahead of any
// newcomers.
spec fn Game.has_let_sapling(self, before: Game) -> Bool {
  room = @lodging.rooms.get(before.lodging.rooms.size) else return false
  room.went_to_largest(before.lodging.waiting)
    and room.leaves_waiting(before.lodging.waiting).is_prefix_of(@lodging.waiting)
}

fn Game.plant_sapling(edit self, plot: Plot) {
  spec before = old self

  if @seeds() <= 0 { fail Refusal.no_seed }
  first_new = @tree.plan.houses.size
  @tree.plant(plot)
  proof pools_stay_reached(before.tree.still.frames, @tree.still.frames, @deal.pools)

  sapling = @tree.plan.houses[first_new]
  @lodging.open_room(sapling.allowance, sapling.tilt())
  @gave_up = none

  @moves.push(:sapling(plot))
  fill_line(edit @lodging, @deal.crowd, edit @arrivals)
}

// The moves that a town could still make, which decide when night falls and what Grow builds.
part of game

// Each roof in the hand, both ways round.
fn Game.roofs_in_hand(self) -> List<Roof> {
  @hand.flat_map(shape => [Roof { shape }, Roof { shape, is_flipped: true }])
}

fn Game.roofings_to_try(self) -> List<Roofing> {
  if @roofs_left() <= 0 { return [] }
  @tree.open_sites().flat_map(site => @roofs_in_hand().map(roof => Roofing { site, roof }))
}

fn Game.moves_to_try(self) -> List<Move> {
  plots: List<Plot> = if @roofs_left() > 0 and @seeds() > 0 { @tree.open_plots() } else { [] }
  @roofings_to_try().map(roofing => Move.roof(roofing)) + plots.map(plot => Move.sapling(plot))
}

pub fn Game.obstacle(self, move: Move) -> Obstacle? {
  match move {
    :roof(roofing) => @tree.roof_obstacle(roofing.site, roofing.roof)
    :sapling(plot) => @tree.sapling_obstacle(plot)
    :hammock(_) => none
  }
}

fn Game.has_room_for(self, move: Move) -> Bool { @obstacle(move) is none }

pub fn Game.is_over(self) -> Bool { not @moves_to_try().any(move => @has_room_for(move)) }

// The move that a town makes when it's left to grow. It roofs the largest house that it can, with
// the favorite roof if that fits there, and never plants.
pub fn Game.next_shoot(self, favorite: Roof) -> Move? {
  var roofings = @roofings_to_try()
  roofings.sort_by(it => (-@tree.plan.houses[it.site].allowance, it.site, it.roof != favorite))
  roofings.map(roofing => Move.roof(roofing)).first_where(move => @has_room_for(move))
}

// What a town has left to spend: its roofs and seeds, and the pools of sunlight that earn more.
part of game

pub fn Game.has_reached(self, pool: Pool) -> Bool { pool.is_reached_by(@tree.still.frames) }

pub fn Game.pools_reached(self) -> Int { @deal.pools.count(pool => @has_reached(pool)) }

fn reach_all(frames: [Frame], pools: [Pool]) -> Bool {
  pools.all(pool => pool.is_reached_by(frames))
}

// So a seed that has been earned is never taken back.
proof fn pools_stay_reached(before: [Frame], after: [Frame], pools: [Pool]) {
  require stay_put(before, after)
  claim if reach_all(before, pools) { reach_all(after, pools) }
}

pub fn Game.has_reached_all(self) -> Bool { reach_all(@tree.still.frames, @deal.pools) }

fn count_roofs(moves: [Move]) -> Int { moves.count(move => move is :roof(_)) }

fn count_saplings(moves: [Move]) -> Int { moves.count(move => move is :sapling(_)) }

pub fn Game.roofs_built(self) -> Int { count_roofs(@moves) }

pub fn Game.saplings_planted(self) -> Int { count_saplings(@moves) }

// A sapling spends one of these too.
pub fn Game.roofs_left(self) -> Int {
  supply = match @mode {
    :dealt => starting_roofs + roofs_per_pool * @pools_reached()
    :free => most_roofs
  }

  supply - @roofs_built() - @saplings_planted()
}

fn seeds_for(mode: Mode, roofs: Int, has_all_pools: Bool) -> Int {
  // The limit on saplings rests on this, so it mustn't give a seed that hasn't been earned.
  claim result <= if mode == :free { 4 } else { 2 - Int(roofs < 10) - Int(not has_all_pools) }

  match mode {
    :dealt => Int(roofs >= roofs_for_seed) + Int(has_all_pools)
    :free => free_seeds
  }
}

pub fn Game.seeds_earned(self) -> Int { seeds_for(@mode, @roofs_built(), @has_reached_all()) }

// The seeds that are in hand.
pub fn Game.seeds(self) -> Int { @seeds_earned() - @saplings_planted() }

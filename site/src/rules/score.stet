// What a town is worth.
import ./bridges { find_bridges }
import ./game { Game }

pub const points_per_bridge = 4

// A crossing is a footbridge between two trees.
pub const points_per_crossing = 6

// These are all in points.
pub data Score { residents: Int = 0, sunshine: Int = 0, bridges: Int = 0, crossings: Int = 0 }

pub fn Score.total(self) -> Int { @residents + @sunshine + @bridges + @crossings }

// A resident in the sun counts twice.
pub fn score(game: Game) -> Score {
  var tally = Score {}
  for bridge in find_bridges(game.tree) {
    if bridge.joins_trees(game.tree.plan) {
      tally.crossings += points_per_crossing
    } else {
      tally.bridges += points_per_bridge
    }
  }

  for house, room in game.lodging.rooms {
    tenant = room.tenant else continue
    tally.residents += tenant.species.points
    if game.is_sunny(house) { tally.sunshine += tenant.species.points }
  }

  tally
}

// With no saplings, roofs that are placed at random make about 110 points, and a greedy player
// makes about 185.
pub table Rank | title: Str              | least: Int {
  hamlet       | "a hamlet"              | 0
  village      | "a village"             | 125
  market_town  | "a market town"         | 185
  city         | "a treetop city"        | 230
  wonder       | "a wonder of the world" | 270
}

pub fn rank_of(points: Int) -> Rank {
  Rank.all.last_where(rank => rank.least <= points) else :hamlet
}

expect [8, 124, 184, 229, 269].map(rank_of) == [:hamlet, :hamlet, :village, :market_town, :city]
expect [125, 185, 230, 270].map(rank_of) == [:village, :market_town, :city, :wonder]

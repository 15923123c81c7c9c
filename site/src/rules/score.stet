// What a town is worth.
import ./bridges { find_bridges }
import ./game { Game }

pub const points_per_bridge = 4

// These are all in points.
pub data Score { residents: Int = 0, sunshine: Int = 0, bridges: Int = 0 }

pub fn Score.total(self) -> Int { @residents + @sunshine + @bridges }

// A resident in the sun counts twice.
pub fn score(game: Game) -> Score {
  var tally = Score { bridges: points_per_bridge * find_bridges(game.tree).size }
  for house, room in game.lodging.rooms {
    tenant = room.tenant else continue
    tally.residents += tenant.species.points
    if game.is_sunny(house) { tally.sunshine += tenant.species.points }
  }

  tally
}

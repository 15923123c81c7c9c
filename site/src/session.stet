// The town that's being played.
import ./rules/deal { Deal }
import ./rules/game { Game }

pub var town = Game(Deal(7), :dealt)

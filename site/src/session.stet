// The town that's being played, and the move that the player is weighing.
import ./rules/deal { Deal }
import ./rules/game { Game, Move }
import ./rules/roofs { Roof }

pub var town = Game(Deal(7), :dealt)

// The chosen card's place in the hand.
pub var card = 0
pub var is_flipped = false

// The house that the chosen roof is being tried on.
pub var aim: Int? = none

pub live roof = Roof { shape: @town.hand[@card], is_flipped: @is_flipped }
pub live is_over = @town.is_over()

// While there's an aim, it has either an obstacle or a preview.
pub live obstacle = if @aim is some(site) { @town.tree.obstacle(site, @roof) } else { none }
pub live preview = if @aim is some(site) { @town.after(Move { site, roof: @roof }) } else { none }
pub live shown = @preview else @town

// Choosing the chosen card again turns it round.
pub fn choose_card(place: Int) {
  if place == @card { flip() } else { @card = place }
}

pub fn flip() { @is_flipped = not @is_flipped }
pub fn aim_at(site: Int?) { @aim = site }

// Returns false if the roof can't go there. The aim then stays on that house, to show why.
pub fn build(site: Int) -> ignorable Bool {
  @town.play(Move { site, roof: @roof }) catch _ {
    @aim = site
    return false
  }

  @aim = none
  true
}

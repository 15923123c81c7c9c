// Which house stands on which, and how the floor allowance is shared among them. A house is known
// by its position in the list, which never changes.
import ./roofs { Roof, Tiles, whole_allowance }

// The larger house on this roof is at `larger`, and the smaller one comes just after it.
pub data Attic { roof: Roof, larger: Size }

pub data House {
  allowance: Tiles,
  heading: Int = 0,  // This is in degrees clockwise from upright, and may go past a whole turn.
  parent: Size? = none,
  attic: Attic? = none,
}

// How far the floor is from level, where 180 degrees is upside down.
pub fn House.tilt(self) -> Int {
  claim 0 <= result <= 180
  claim (@heading - result) % 360 == 0 or (@heading + result) % 360 == 0

  turned = @heading.floor_mod(360)
  min(turned, 360 - turned)
}

spec fn is_shared_exactly(house: House, houses: [House]) -> Bool {
  attic = house.attic else return true
  attic.larger + 1 < houses.size
    and houses[attic.larger].allowance + houses[attic.larger + 1].allowance == house.allowance
}

spec fn unroofed_allowance(house: House) -> Int {
  if house.attic is none { house.allowance } else { 0 }
}

pub type Plan { pub readonly houses: List<House> }
  // The two houses on a roof have exactly the allowance of the one below.
  claim every house in @houses { is_shared_exactly(house, @houses) }
  // No tile is ever lost or made up: the tips of the branches add up to the first house.
  claim @houses.sum(unroofed_allowance) == whole_allowance

pub fn Plan.new() -> Plan { Plan { houses: [House { allowance: whole_allowance }] } }

// Whether there's such a house, and it has no roof yet.
pub fn Plan.is_open(self, site: Int) -> Bool {
  0 <= site < @houses.size and @houses[site].attic is none
}

pub fn Plan.add_roof(edit self, site: Size, roof: Roof) {
  require @is_open(site)
  claim @houses.size == old @houses.size + 2
  claim @houses[site].attic == Attic { roof, larger: old @houses.size }
  claim every i, house in old @houses {
    @houses[i].allowance == house.allowance and @houses[i].heading == house.heading
  }

  heading = @houses[site].heading
  (larger, smaller) = roof.split(@houses[site].allowance)
  (larger_turn, smaller_turn) = roof.turns()
  @houses[site].attic = Attic { roof, larger: @houses.size }
  @houses.push(House { allowance: larger, heading: heading + larger_turn, parent: site })
  @houses.push(House { allowance: smaller, heading: heading + smaller_turn, parent: site })
}

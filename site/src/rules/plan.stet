// Which house stands on which, and how the floor allowance is shared among them. A house is known
// by its position in the list, which never changes.
import ./roofs { Roof, Tiles, whole_allowance }

// The larger house on this roof is at `larger`, and the smaller one comes just after it.
pub data Attic { roof: Roof, larger: Size }

pub data House {
  allowance: Tiles,
  heading: Int = 0,  // This is in degrees clockwise from upright, and may go past a whole turn.
  parent: Size? = none,
  attic: Attic? = none,
}

// How far the floor is from level, where 180 degrees is upside down.
pub fn House.tilt(self) -> Int {
  claim 0 <= result <= 180
  claim (@heading - result) % 360 == 0 or (@heading + result) % 360 == 0

  turned = @heading.floor_mod(360)
  min(turned, 360 - turned)
}

spec fn is_shared_exactly(house: House, houses: [House]) -> Bool {
  attic = house.attic else return true
  attic.larger + 1 < houses.size
    and houses[attic.larger].allowance + houses[attic.larger + 1].allowance == house.allowance
}

// Whether the two houses on this one's roof name it as their parent, and are cut and turned from it
// as that roof says.
spec fn carries_its_houses(houses: [House], site: Int) -> Bool {
  house = houses.get(site) else return false
  attic = house.attic else return true
  larger = houses.get(attic.larger) else return false
  smaller = houses.get(attic.larger + 1) else return false
  larger.parent == site
    and smaller.parent == site
    and (larger.allowance, smaller.allowance) == attic.roof.split(house.allowance)
    and larger.heading == house.heading + attic.roof.turns().0
    and smaller.heading == house.heading + attic.roof.turns().1
}

// Whether this is one of the two houses on its parent's roof, and comes after that parent.
spec fn stands_on_parent(houses: [House], house: Int) -> Bool {
  parent = houses.get(house)?.parent else return false
  attic = houses.get(parent)?.attic else return false
  parent < house and (house == attic.larger or house == attic.larger + 1)
}

spec fn unroofed_allowance(house: House) -> Int {
  if house.attic is none { house.allowance } else { 0 }
}

pub type Plan { pub readonly houses: List<House> }
  // The two houses on a roof have exactly the allowance of the one below.
  claim every house in @houses { is_shared_exactly(house, @houses) }
  // No tile is ever lost or made up: the tips of the branches add up to the first house.
  claim @houses.sum(unroofed_allowance) == whole_allowance
  // The first house stands upright on the ground, and all the others grow from it.
  claim @houses.first() is some(first)
    and first == House { allowance: whole_allowance, heading: 0, parent: none, attic: first.attic }
  claim every house in 1..@houses.size { stands_on_parent(@houses, house) }
  claim every site in 0..@houses.size { carries_its_houses(@houses, site) }

pub fn Plan.new() -> Plan { Plan { houses: [House { allowance: whole_allowance }] } }

// Whether there's such a house, and it has no roof yet.
pub fn Plan.is_open(self, site: Int) -> Bool {
  0 <= site < @houses.size and @houses[site].attic is none
}

// Whether this is `before` with that roof on that house, and no other change to an older house.
pub spec fn Plan.has_grown_from(self, before: Plan, site: Int, roof: Roof) -> Bool {
  before.is_open(site)
    and @houses.size == before.houses.size + 2
    and every i, house in before.houses {
      @houses[i]
        == if i == site {
          House { ..house, attic: Attic { roof, larger: before.houses.size } }
        } else {
          house
        }
    }
}

pub fn Plan.add_roof(edit self, site: Size, roof: Roof) {
  require @is_open(site)
  claim @has_grown_from(old self, site, roof)

  heading = @houses[site].heading
  (larger, smaller) = roof.split(@houses[site].allowance)
  (larger_turn, smaller_turn) = roof.turns()
  @houses[site].attic = Attic { roof, larger: @houses.size }
  @houses.push(House { allowance: larger, heading: heading + larger_turn, parent: site })
  @houses.push(House { allowance: smaller, heading: heading + smaller_turn, parent: site })
}

// Which house stands on which, and how the floor allowance is shared among them. A house is known
// by its position in the list, which never changes.
import ./plots { Plot, sapling_allowance }
import ./roofs { Roof, Tiles, whole_allowance }

// The larger house on this roof is at `larger`, and the smaller one comes just after it.
pub data Attic { roof: Roof, larger: Size }

pub data House {
  allowance: Tiles,
  heading: Int = 0,  // This is in degrees clockwise from upright, and may go past a whole turn.
  parent: Size? = none,
  attic: Attic? = none,
  plot: Plot? = none,  // This is where its tree was planted, and is none on the first tree.
}

pub fn House.sapling(plot: Plot) -> House { House { allowance: sapling_allowance, plot } }

// How far the floor is from level, where 180 degrees is upside down.
pub fn House.tilt(self) -> Int {
  claim 0 <= result <= 180
  claim (@heading - result) % 360 == 0 or (@heading + result) % 360 == 0

  turned = @heading.floor_mod(360)
  min(turned, 360 - turned)
}

spec fn is_shared_exactly(house: House, houses: [House]) -> Bool {
  attic = house.attic else return true
  attic.larger + 1 < houses.size
    and houses[attic.larger].allowance + houses[attic.larger + 1].allowance == house.allowance
}

// Whether the two houses on this one's roof name it as their parent, are on its tree, and are cut
// and turned from it as that roof says.
spec fn carries_its_houses(houses: [House], site: Int) -> Bool {
  house = houses.get(site) else return false
  attic = house.attic else return true
  larger = houses.get(attic.larger) else return false
  smaller = houses.get(attic.larger + 1) else return false
  larger.parent == site
    and smaller.parent == site
    and larger.plot == house.plot
    and smaller.plot == house.plot
    and (larger.allowance, smaller.allowance) == attic.roof.split(house.allowance)
    and larger.heading == house.heading + attic.roof.turns().0
    and smaller.heading == house.heading + attic.roof.turns().1
}

// Whether this is one of the two houses on its parent's roof, and comes after that parent.
spec fn stands_on_parent(houses: [House], house: Int) -> Bool {
  parent = houses.get(house)?.parent else return false
  attic = houses.get(parent)?.attic else return false
  parent < house and (house == attic.larger or house == attic.larger + 1)
}

// Whether this is a level house of a sapling's size, and the oldest on its plot.
spec fn is_sapling(houses: [House], house: Int) -> Bool {
  planted = houses.get(house) else return false
  plot = planted.plot else return false
  planted == House { ..House.sapling(plot), attic: planted.attic }
    and every older in 0..house { houses[older].plot != plot }
}

// The tiles at the tips of one tree's branches.
spec fn unroofed_allowance(houses: [House], plot: Plot?) -> Int {
  houses.sum(house => if house.plot == plot and house.attic is none {
    Int(house.allowance)
  } else {
    0
  })
}

pub type Plan { pub readonly houses: List<House> }
  // The two houses on a roof have exactly the allowance of the one below.
  claim every house in @houses { is_shared_exactly(house, @houses) }
  // No tile is ever lost, made up or passed to another tree: the tips of each tree's branches add
  // up to the house that it began as.
  claim unroofed_allowance(@houses, none) == whole_allowance
  claim every plot: Plot {
    unroofed_allowance(@houses, plot)
      == if @houses.any(house => house.plot == plot) { sapling_allowance } else { 0 }
  }
  // The first house and the saplings stand upright on the ground, and the others grow from them.
  claim @houses.first() is some(first)
    and first == House { allowance: whole_allowance, heading: 0, parent: none, attic: first.attic }
  claim every house in 1..@houses.size {
    stands_on_parent(@houses, house) or is_sapling(@houses, house)
  }
  claim every site in 0..@houses.size { carries_its_houses(@houses, site) }

pub fn Plan.new() -> Plan { Plan { houses: [House { allowance: whole_allowance }] } }

// Whether there's such a house, and it has no roof yet.
pub fn Plan.is_open(self, site: Int) -> Bool {
  0 <= site < @houses.size and @houses[site].attic is none
}

pub fn Plan.is_planted(self, plot: Plot) -> Bool { @houses.any(house => house.plot == plot) }

pub fn Plan.saplings(self) -> Int { @houses.count(house => house.parent is none) - 1 }

// Whether this is `before` with that roof on that house, and no other change to an older house.
pub spec fn Plan.has_grown_from(self, before: Plan, site: Int, roof: Roof) -> Bool {
  before.is_open(site)
    and @houses.size == before.houses.size + 2
    and every i, house in before.houses {
      @houses[i]
        == if i == site {
          House { ..house, attic: Attic { roof, larger: before.houses.size } }
        } else {
          house
        }
    }
}

pub fn Plan.add_roof(edit self, site: Size, roof: Roof) {
  require @is_open(site)
  claim @has_grown_from(old self, site, roof)
  claim @saplings() == (old self).saplings()

  (heading, plot) = (@houses[site].heading, @houses[site].plot)
  (larger, smaller) = roof.split(@houses[site].allowance)
  (larger_turn, smaller_turn) = roof.turns()
  @houses[site].attic = Attic { roof, larger: @houses.size }
  @houses.push(House { allowance: larger, heading: heading + larger_turn, parent: site, plot })
  @houses.push(House { allowance: smaller, heading: heading + smaller_turn, parent: site, plot })
}

// Whether this is `before` with a sapling on that plot, and no change to an older house.
pub spec fn Plan.has_sprouted_from(self, before: Plan, plot: Plot) -> Bool {
  not before.is_planted(plot) and @houses == before.houses + [House.sapling(plot)]
}

pub fn Plan.add_sapling(edit self, plot: Plot) {
  require not @is_planted(plot)
  claim @has_sprouted_from(old self, plot)
  claim @saplings() == (old self).saplings() + 1

  @houses.push(House.sapling(plot))
}

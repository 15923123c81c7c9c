// These read back each square and each attic, and judge them without the rules' own geometry.
import test_tabs { BrowserTab, css, wait }
import ../playing {
  add_roof, open_free_town, open_saved, open_town, open_tree, roof_on, room, sample_moves, site,
}
import ../rules/deal { Deal }
import ../rules/diary { Diary }
import ../rules/game { Game, Move }
import ../rules/plots { Plot }
import ../rules/roofs { Roof, Shape }
import ../rules/samples { tangled_tree, tight_seed }
import ./drawing { Square, numbers_in, squares }

with test_tabs

// A house's middle is rounded to a thousandth, so two corners that meet can miss by about that.
const rounding = 0.002

// The corners go clockwise from the left end of the floor, or from the left eave of an attic.
data Piece { corners: List<Spot> }
data DrawnHouse { square: Piece, attic: Piece? }

fn place(square: Square, points: [F64]) -> Piece {
  corners = List.filled_by(points.size / 2, i => {
    (x, y) = (points[2 * i], points[2 * i + 1])
    Spot {
      x: square.x + square.cos * x - square.sin * y,
      y: square.y + square.sin * x + square.cos * y,
    }
  })

  Piece { corners }
}

fn drawn_houses(tab: BrowserTab) -> List<DrawnHouse> {
  var drawn = List<DrawnHouse>()
  for i, square in squares(tab) {
    roof = ".house:nth-child({i + 1}) .roof"
    drawn.push(DrawnHouse {
      square: place(square, [-50.0, 50.0, -50.0, -50.0, 50.0, -50.0, 50.0, 50.0]),
      attic: if tab.count(css(roof)) > 0 {
        place(square, numbers_in(tab, roof, "points"))
      } else {
        none
      },
    })
  }

  drawn
}

fn distance(a: Spot, b: Spot) -> F64 { (a.x - b.x).hypot(a.y - b.y) }

fn Piece.has_edge_between(self, other: Piece) -> Bool {
  any i, from in @corners {
    to = @corners[(i + 1) % @corners.size]
    along = (to - from) / distance(from, to)
    other.corners.all(
      corner => along.x * (corner.y - from.y) - along.y * (corner.x - from.x) <= rounding
    )
  }
}

fn overlaps(drawn: [DrawnHouse]) -> Int {
  pieces = drawn.map(house => house.square) + drawn.filter_map(house => house.attic)
  var found = 0
  for i, a in pieces {
    found += pieces[..i].count(b => not (a.has_edge_between(b) or b.has_edge_between(a)))
  }

  found
}

fn has_floor(drawn: [DrawnHouse], left: Spot, right: Spot) -> Bool {
  drawn.any(
    house => distance(house.square.corners[0], left) <= rounding
      and distance(house.square.corners[3], right) <= rounding
  )
}

fn expect_sound_town(tab: BrowserTab, roofs: Int, saplings: Int = 0) {
  drawn = drawn_houses(tab)
  attics = drawn.filter_map(house => house.attic)
  expect attics.size == roofs and drawn.size == 1 + 2 * roofs + saplings
  expect overlaps(drawn) == 0
  expect drawn.all(house => house.square.corners.all(corner => corner.y <= rounding))

  // Each attic is right-angled, and each of its slopes is the floor of a house.
  for attic in attics {
    [left, peak, right] = attic.corners else panic("an attic has three corners")
    expect distance(left, peak)
      .hypot(distance(peak, right))
      .is_near(distance(left, right), rounding)
    expect has_floor(drawn, left, peak) and has_floor(drawn, peak, right)
  }
}

// The town is left to grow, with each roof as its favorite in turn.
fn full_free_town() -> List<Move> {
  var game = Game(Deal(7), :free)
  for turn in 0..60 {
    favorite = Roof { shape: Shape.all[turn % 6], is_flipped: turn % 12 >= 6 }
    game.play(game.next_shoot(favorite) else panic("the town has run out of room"))
  }

  game.moves
}

test "these tests would notice a square that's drawn across an attic" {
  tab = open_town(roofs: 1)
  var drawn = drawn_houses(tab)
  expect overlaps(drawn) == 0
  stray = place(squares(tab)[0], [0.0, -55.0, 0.0, -60.0, 5.0, -60.0, 5.0, -55.0])
  drawn.push(DrawnHouse { square: stray, attic: none })
  expect overlaps(drawn) == 1
}

test "a whole town sways, and no two houses are ever drawn overlapping" {
  set_time_limit(120s)
  tab = open_town(roofs: 24)
  tab.set_frame_rate(4)
  var tip_positions = List<F64>()
  for _ in 0..20 {
    wait(250ms)
    drawn = squares(tab)
    tip_positions.push(drawn[40].x)
    expect (drawn[1].tiles() + drawn[2].tiles() - 10_000.0).abs() < 0.2
    expect overlaps(drawn_houses(tab)) == 0
  }

  expect tip_positions.any(x => (x - tip_positions[0]).abs() > 2.0)
}

test "no square or attic overlaps another, through a whole swing of a finished town" {
  set_time_limit(120s)
  roofs = each(24, 60)
  tab = if roofs == 24 { open_town(roofs: 24) } else { open_free_town(moves: full_free_town()) }
  tab.set_frame_rate(4)
  for _ in 0..10 {
    wait(500ms)
    expect_sound_town(tab, roofs)
  }
}

// The house on the ground that this one has grown from, going by whose attic each floor lies on.
fn root_under(drawn: [DrawnHouse], house: Int) -> Int {
  parent = drawn[..house].find_where(older => {
    [left, peak, right] = older.attic?.corners else return false
    has_floor([drawn[house]], left, peak) or has_floor([drawn[house]], peak, right)
  })

  if parent is some(below) { root_under(drawn, below) } else { house }
}

test "five trees that are left to grow never overlap, and each keeps its own tiles" {
  set_time_limit(120s)
  tab = open_free_town(moves: Plot.all.map(plot => Move.sapling(plot)))
  for button in ["Sound", "Wind", "Grow"] { tab.click(button) }
  wait(25s)
  expect tab.is_visible("Night falls on your town")
  tab.set_frame_rate(4)
  tab.click("Wind")
  for _ in 0..10 {
    wait(500ms)
    expect_sound_town(tab, 56, saplings: 4)
  }

  drawn = drawn_houses(tab)
  var tiles = List.filled(5, 0)
  for i, house in drawn {
    if house.attic is not none { continue }
    label = room(tab, i).replace(",", "")
    tiles[root_under(drawn, i)] += label.cut(' ').0.to_int()
      else panic("a label starts with a size")
  }

  expect tiles == [10_000, 4900, 4900, 4900, 4900]
}

test "nothing overlaps in a gust that the town has no room for" {
  set_time_limit(120s)
  tree = tangled_tree(tight_seed)
  tab = open_tree(tree)
  tab.set_frame_rate(20)
  wait(3900ms)
  for _ in 0..8 {
    wait(50ms)
    expect_sound_town(tab, tree.plan.houses.size / 2)
  }
}

test "a roof that's being tried on overlaps nothing, and one that's refused adds no house" {
  set_time_limit(120s)
  tab = open_town(roofs: 20)
  tab.set_frame_rate(4)
  var tried = 0, refused = 0
  for house in 0..41 {
    if tab.count(site(house)) == 0 { continue }
    tab.focus(site(house))
    tab.press(["1", "2", "3", "f"][house % 4])
    wait(250ms)
    is_blocked = tab.name_of(site(house)).ends_with("blocked")
    if is_blocked { refused += 1 } else { tried += 1 }
    expect_sound_town(tab, if is_blocked { 20 } else { 21 })
  }

  expect tried > 0 and refused > 0
}

test "in still air, each house is drawn at its size and tilt, and the roof meets them both" {
  tab = open_town()
  tab.click("Wind")
  add_roof(tab, 0, "Saltbox", is_flipped: true)
  drawn = squares(tab)
  expect drawn.map(square => square.tiles().round()) == [10_000.0, 7500.0, 2500.0]
  expect drawn.map(square => square.heading().round()) == [0.0, 30.0, -60.0]
  expect numbers_in(tab, ".roof", "points").map(n => n.round())
    == [-50.0, -50.0, -25.0, -93.0, 50.0, -50.0]
}

test "in still air, each house of a full town is drawn at the size and tilt on its label" {
  set_time_limit(120s)
  tab = open_free_town(moves: full_free_town())
  tab.click("Wind")
  expect_sound_town(tab, 60)
  for i, square in squares(tab) {
    label = room(tab, i).replace(",", "").replace("°", "")
    [tiles, tilt, ..] = label.split(' ').list().filter_map(word => word.to_float())
      else panic("a label has a size and a tilt")
    expect square.tiles().is_near(tiles, 1.5)
    expect square.heading().abs().is_near(tilt, 0.05)
  }
}

// The ring round a site is its whole square. A box leaves out the walls' stroke, which is 3 wide.
test "a house's walls, and all that's on them, stay within its square" {
  tab = open_town()
  wait(1s)
  (house, square) = (tab.bounding_box(css(".house")), tab.bounding_box(css(".ring")))
  margins = [
    house.x - square.x,
    house.y - square.y,
    square.x + square.width - house.x - house.width,
    square.y + square.height - house.y - house.height,
  ]

  expect margins.all(margin => (margin * 100.0 / square.width).is_near(1.5, 0.01))
}

// Honey's house is at 80°, and Hypatia's at 145°.
test "whoever has the hammock is drawn upright in it, however the house sways" {
  moves = each(
    sample_moves(1) + [Move.hammock(5), roof_on(1, :gable)],
    sample_moves(10) + [Move.hammock(5)],
  )

  tab = open_saved(Diary { town: 7, moves })
  tab.set_frame_rate(4)
  house = if moves.size == 3 { 3 } else { 17 }
  expect tab.count(css(".hammock")) == 1
    and tab.count(css("#house-{house} .hammock .portrait")) == 1
  var tilts = List<F64>()
  for _ in 0..4 {
    wait(500ms)
    square = squares(tab)[house]
    tilt = square.heading()
    expect (tilt + numbers_in(tab, ".hammock", "transform")[0]).is_near(0.0, 0.001)
    expect tilt.abs() > 70.0 and not tilts.has(tilt)
    tilts.push(tilt)
  }
}

test "a house has sunflowers just if its middle is drawn inside a pool" {
  tab = open_town(roofs: 20)
  tab.click("Wind")
  pools = List.filled_by(4, i => numbers_in(tab, ".pool:nth-child({i + 1})", "transform"))
  radius = numbers_in(tab, ".pool:first-child .disc", "r")[0]
  for i, square in squares(tab) {
    is_inside = pools.any(pool => (square.x - pool[0]).hypot(square.y - pool[1]) <= radius)
    expect is_inside == (tab.count(css(".house:nth-child({i + 1}) .petals")) == 1)
  }
}

import ./poses { have_room }
import ./roofs { Shape }
import ./samples { tangled_tree }
import ./wind { breeze }

const gable = Roof { shape: :gable }

test "a house takes only one roof" {
  var tree = Tree()
  tree.grow(0, gable)
  expect tree.grow(each(0, -1, 3), gable) fails Obstacle.no_site
  expect tree.open_sites() == [1, 2]
}

test "a roof is refused if its smaller house would be too small" {
  var tree = Tree()
  tree.grow(0, Roof { shape: :lean_to })
  tree.grow(2, Roof { shape: :lean_to, is_flipped: true })
  expect tree.plan.houses[4].allowance == 137
  expect tree.roof_obstacle(4, Roof { shape: :cottage }) == :too_small
  expect tree.roof_obstacle(4, gable) is none
}

fn drooping_tree() -> Tree {
  var tree = Tree()
  for site in [0, 1, 3] { tree.grow(site, gable) }
  for site in [5, 7, 9] { tree.grow(site, Roof { shape: :lean_to }) }
  tree
}

test "a branch that droops is stopped by the ground" {
  expect drooping_tree().roof_obstacle(11, gable) == :ground
}

// In the classic tree, the inner houses of the fourth level meet in the middle.
test "two branches can't grow into each other" {
  var tree = Tree()
  for site in 0..7 { tree.grow(site, gable) }
  tree.grow(10, gable)
  expect tree.roof_obstacle(11, gable) is some(:collision(_) | :collision_in_wind(_))
}

fn is_in_ground(plan: Plan, wind: Wind) -> Bool {
  lay_out(plan, wind).any(frame => frame.outline.corners.any(corner => corner.y > 0))
}

test "a roof is refused just when the whole tree would have that fault with it" {
  set_time_limit(120s)
  seed = each(0..=5)
  tree = match seed {
    4 => drooping_tree()
    5 => tangled_tree(seed, tries_saplings: true)
    else => tangled_tree(seed)
  }

  roof = Roof { shape: Shape.all[each(0..6)], is_flipped: each(false, true) }
  for site in tree.open_sites() {
    var plan = copy tree.plan
    plan.add_roof(site, roof)
    fits = have_room(lay_out(plan, Wind {}))
    fits_gales = gales.all(gale => have_room(lay_out(plan, gale)))
    digs = is_in_ground(plan, Wind {}) or gales.any(gale => is_in_ground(plan, gale))
    is_cramped = plan.houses.any(house => house.allowance < 60)
    match tree.roof_obstacle(site, roof) {
      none => expect fits and fits_gales and not digs and not is_cramped
      some(:collision(_)) => expect not fits
      some(:collision_in_wind(_)) => expect fits and not fits_gales
      some(:ground) => expect digs
      some(:too_small) => expect is_cramped
      some(:no_site) => panic("an open site was refused as no site")
    }
  }
}

test "a plot takes only one sapling" {
  var tree = Tree()
  tree.plant(:near_right)
  expect tree.plant(:near_right) fails Obstacle.no_site
  expect tree.open_plots() == [:far_left, :near_left, :far_right] and tree.open_sites() == [0, 1]
}

fn grow_all(edit tree: Tree, steps: [(Int, Shape, Bool)]) {
  for (house, shape, is_flipped) in steps { tree.grow(house, Roof { shape, is_flipped }) }
}

test "a branch and a sapling that would meet in the wind block each other, whichever is first" {
  var grown = Tree(), planted = Tree()
  grow_all(edit grown, [
    (0, :barn, true), (2, :saltbox, true), (4, :cottage, false), (5, :catslide, false),
    (7, :cottage, true),
  ])
  expect grown.sapling_obstacle(:near_left) is some(:collision_in_wind(_))

  planted.plant(:near_left)
  grow_all(edit planted, [
    (0, :barn, true), (3, :saltbox, true), (5, :cottage, false), (6, :catslide, false),
  ])
  expect planted.roof_obstacle(8, Roof { shape: :cottage, is_flipped: true })
    == :collision_in_wind(1)
}

test "a sapling is refused just when the whole town would have that fault with it" {
  set_time_limit(120s)
  var refused = 0
  for seed in 0..40 {
    tree = tangled_tree(seed)
    for plot in Plot.all {
      var plan = copy tree.plan
      plan.add_sapling(plot)
      fits = have_room(lay_out(plan, Wind {}))
      fits_gales = gales.all(gale => have_room(lay_out(plan, gale)))
      match tree.sapling_obstacle(plot) {
        none => expect fits and fits_gales
        some(:collision(_)) => expect not fits
        some(:collision_in_wind(_)) => expect fits and not fits_gales
        else => panic("an open plot was refused with no house in the way")
      }

      if not fits { refused += 1 }
    }
  }

  expect refused > 0
}

test "crowded trees have room for the full breeze" {
  tree = tangled_tree(each(0..12))
  for step in 0..100 {
    expect Pose.in_wind(tree.plan, breeze(F64(step) * 0.23)) is not none
  }
}

test "a branch of the most lopsided roofs stays on the grid" {
  var tree = Tree(), tip = 0, is_flipped = false
  while tree.roof_obstacle(tip, Roof { shape: :lean_to, is_flipped }) is none {
    tree.grow(tip, Roof { shape: :lean_to, is_flipped })
    tip = tree.plan.houses.size - 2
    is_flipped = not is_flipped
  }

  expect tree.plan.houses[tip].allowance < 510
  expect tree.still.frames[tip].middle().y > -outlines.grid_reach / 2
}

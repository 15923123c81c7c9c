import ./plots { Plot }
import ./roofs { Roof, Shape }
import ./samples { tangled_tree }

test "a young tree has no bridges" {
  var tree = Tree()
  for site in 0..3 { tree.grow(site, Roof { shape: :gable }) }
  expect find_bridges(tree).is_empty()
}

// Two branches that mirror each other, and turn inward. Their tips are houses 11 and 13.
fn arch(first_bend: Shape) -> Tree {
  var tree = Tree()
  tree.grow(0, Roof { shape: :gable })
  for (left, right, shape) in [(1, 2, first_bend), (3, 5, Shape.saltbox), (7, 9, Shape.saltbox)] {
    tree.grow(left, Roof { shape, is_flipped: true })
    tree.grow(right, Roof { shape })
  }

  tree
}

test "the tips of an arch are joined if they're close enough" {
  expect find_bridges(arch(:barn))
    == [Bridge { from: Door { house: 11, wall: :right }, to: Door { house: 13, wall: :left } }]
  expect find_bridges(arch(:saltbox)).is_empty()
}

test "neighboring trees are joined, even by the houses that they began as" {
  var tree = Tree()
  for plot in Plot.all { tree.plant(plot) }
  bridges = find_bridges(tree)
  expect bridges.map(bridge => (bridge.from.house, bridge.to.house))
    == [(0, 2), (1, 2), (0, 3), (3, 4)]
  expect bridges.all(bridge => bridge.joins_trees(tree.plan))
}

test "a sapling's own houses are on one branch just as the first tree's are" {
  var first = Tree(), second = Tree()
  second.plant(:far_left)
  for site in 0..5 {
    first.grow(site, Roof { shape: :gable })
    second.grow(site + 1, Roof { shape: :gable })
  }

  for newer in 0..11 {
    expect not are_on_one_branch(second.plan, 0, newer + 1)
    for older in 0..newer {
      expect are_on_one_branch(second.plan, older + 1, newer + 1)
        == are_on_one_branch(first.plan, older, newer)
    }
  }
}

test "no part of a bridge is inside a house, and no door has two bridges" {
  tree = tangled_tree(each(0..12), tries_saplings: each(false, true))
  frames = tree.still.frames
  bridges = find_bridges(tree)
  for bridge in bridges {
    expect bridges.count(other => other.has_door(bridge.from) or other.has_door(bridge.to)) == 1
    (from, to) = (bridge.from.position(frames), bridge.to.position(frames))
    for step in 1..20 {
      plank = Point {
        x: from.x + (to.x - from.x) * step / 20,
        y: from.y + (to.y - from.y) * step / 20,
      }

      expect not frames.any(frame => frame.outline.contains(plank))
    }
  }
}

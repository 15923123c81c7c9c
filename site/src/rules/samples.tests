// Trees that several files' tests use.
import random
import ./plots { Plot }
import ./roofs { Roof, Shape }
import ./tree { Tree }

// Roofs are tried at random until the branches are crowded.
pub fn tangled_tree(seed: Int) -> Tree {
  var rng = random.new(seed), tree = Tree()
  for _ in 0..60 {
    site = rng.choice(tree.open_sites()) else panic("a tree always has tips")
    roof = Roof { shape: Shape.all[rng.below(Shape.all.size)], is_flipped: rng.chance(0.5) }
    _ = tree.grow(site, roof) catch _ { continue }
  }

  tree
}

// The same, with saplings tried now and then.
pub fn tangled_grove(seed: Int) -> Tree {
  var rng = random.new(seed), tree = Tree()
  for _ in 0..60 {
    if rng.chance(0.15) {
      _ = tree.plant(Plot.all[rng.below(Plot.all.size)]) catch _ { continue }
    }

    site = rng.choice(tree.open_sites()) else panic("a tree always has tips")
    roof = Roof { shape: Shape.all[rng.below(Shape.all.size)], is_flipped: rng.chance(0.5) }
    _ = tree.grow(site, roof) catch _ { continue }
  }

  tree
}

// About one tangled tree in 300 has two corners that meet between the gales. With this seed they do
// just over four seconds into the breeze.
pub const pinched_seed = 295

// This branch's tip hangs lowest in a light wind, and each gale lifts it clear of the ground.
pub fn grazing_tree() -> Tree {
  var tree = Tree()
  steps: List<(Int, Shape, Bool)> = [
    (0, :gable, false),
    (1, :cottage, true),
    (4, :barn, false),
    (5, :saltbox, false),
    (7, :lean_to, false),
    (9, :lean_to, true),
    (11, :saltbox, true),
  ]

  for (site, shape, is_flipped) in steps { tree.grow(site, Roof { shape, is_flipped }) }
  tree
}

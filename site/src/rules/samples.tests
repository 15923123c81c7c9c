// Trees that several files' tests use.
import random
import ./roofs { Roof, Shape }
import ./tree { Tree }

// Roofs are tried at random until the branches are crowded.
pub fn tangled_tree(seed: Int) -> Tree {
  var rng = random.new(seed), tree = Tree()
  for _ in 0..60 {
    site = rng.choice(tree.open_sites()) else panic("a tree always has tips")
    roof = Roof { shape: Shape.all[rng.below(Shape.all.size)], is_flipped: rng.chance(0.5) }
    _ = tree.grow(site, roof) catch _ { continue }
  }

  tree
}

// About one tangled tree in 300 has two corners that meet between the gales. With this seed they do
// just over four seconds into the breeze.
pub const pinched_seed = 295

// Trees that several files' tests use.
import random { Rng }
import ./plots { Plot }
import ./roofs { Roof, Shape }
import ./tree { Tree }

pub fn random_roof(edit rng: Rng) -> Roof {
  Roof { shape: Shape.all[rng.below(Shape.all.size)], is_flipped: rng.chance(0.5) }
}

// Roofs are tried at random until the branches are crowded, and so are saplings if they're wanted.
// Tests name the seeds of tight towns, so the order in which numbers are drawn mustn't change.
pub fn tangled_tree(seed: Int, tries_saplings: Bool = false) -> Tree {
  var rng = random.new(seed), tree = Tree()
  for _ in 0..60 {
    if tries_saplings and rng.chance(0.15) {
      _ = tree.plant(Plot.all[rng.below(Plot.all.size)]) catch _ { continue }
    }

    site = rng.choice(tree.open_sites()) else panic("a tree always has tips")
    _ = tree.grow(site, random_roof(edit rng)) catch _ { continue }
  }

  tree
}

// A tight tree is clear in all the gales, but has no room for some breeze between them. Of the
// first 8,000 seeds, 23 give one that sway.tests finds tight, which is about one in 350. With this
// seed, two corners meet just over four seconds into the breeze.
pub const tight_seed = 295

// This branch's tip hangs lowest in a light wind, and each gale lifts it clear of the ground.
pub fn grazing_tree() -> Tree {
  var tree = Tree()
  steps: List<(Int, Shape, Bool)> = [
    (0, :gable, false),
    (1, :cottage, true),
    (4, :barn, false),
    (5, :saltbox, false),
    (7, :lean_to, false),
    (9, :lean_to, true),
    (11, :saltbox, true),
  ]

  for (site, shape, is_flipped) in steps { tree.grow(site, Roof { shape, is_flipped }) }
  tree
}

// The part of the world that's in view, which widens as the tree grows.
import ../rules/frames { Frame }
import ../rules/game { Game }
import ../rules/sunlight { pool_radius }
import ../rules/tree { Tree }
import ./units { Spot, air_over_site, grid_per_unit }

const ground_depth = 26.0

// The zoom's buttons would cover the plots on the right, so the ground is raised by this many rems
// once those are in use.
const zoom_buttons_height = 2.25

pub data Camera { left: F64 = 0.0, top: F64 = 0.0, right: F64 = 0.0, lift: F64 = 0.0 }
pub Camera is vector

// This shows each pool and each house, with room for the next roof wherever that may go. For
// someone who holds a seed, it shows the unplanted plots too.
pub fn Camera.framing(town: Game, holds_seed: Bool) -> Camera {
  var camera = Camera {}
  for pool in town.deal.pools { camera.take_in(Spot(pool.center), pool_radius * 1.3) }
  for house, frame in town.tree.still.frames {
    camera.take_in(Spot(frame.middle()), frame.width())
    if town.tree.plan.is_open(house) {
      camera.take_in(Spot(frame.left_eave().halfway_to(frame.right_eave())), frame.width() * 1.4)
    }
  }

  if holds_seed {
    for frame in town.tree.open_plots().map(Frame.sapling) {
      camera.take_in(Spot(frame.middle()), frame.width() * 0.6)
    }
  }

  if holds_seed or town.saplings_planted() > 0 { camera.lift = zoom_buttons_height }

  // The tips need room to sway.
  camera + Camera { left: -12.0, top: 0.0, right: 12.0 }
}

fn Camera.take_in(edit self, center: Spot, grid_radius: F64) {
  radius = grid_radius / grid_per_unit
  @left = min(@left, center.x - radius)
  @top = min(@top, center.y - radius)
  @right = max(@right, center.x + radius)
}

pub fn Camera.height(self) -> F64 { ground_depth - @top }

pub fn Camera.view_box(self) -> Text { "{@left} {@top} {@right - @left} {@height()}" }

// How far up from the bottom of the view any open house's control reaches, in still air or a gale.
pub fn height_of_sites(tree: Tree) -> F64 {
  var top = 0.0
  for house in tree.open_sites() {
    top = min(top, top_of_site(tree.still.frames[house]))
    for frames in tree.bent { top = min(top, top_of_site(frames[house])) }
  }

  ground_depth - top
}

// The control covers the house, and the air over it.
fn top_of_site(frame: Frame) -> F64 {
  (left, right) = (Spot(frame.left_foot()).y, Spot(frame.right_foot()).y)
  widths = F64(100 + air_over_site) / 100.0
  min(left, right) + min(0.0, widths * (Spot(frame.left_eave()).y - left))
}

// The frame round the picture, which the player can zoom, and which follows the keyboard's focus.
import page
import extra/gestures { Motion }
import extra/zoomable { Zoom, Zoomable }
import extra/zoomable/zoom { Extent, drawn_at }
import ../session
import ./motion

const most_zoom = 6.0

var zoom = Zoom.new()

// This is where the pointer last moved to, and whether a key has panned the picture since.
var pointer_at = (0.0, 0.0)
var has_panned = false

// A pan slides houses under a resting mouse, which mustn't take the roof from the focused house.
pub fn is_hovering(event: PointerEvent) -> Bool {
  not event.touch and not (@has_panned and @pointer_at == (event.client_x, event.client_y))
}

pub view Viewport(children: view(), ...div) {
  // A new town's one house could be out of sight if the picture stayed zoomed in.
  task show_all {
    run while session.town.is_bare()
    restart on session.number, session.town.mode

    @zoom = Zoom.new()
  }

  // So could the plots, when a seed is chosen.
  task show_plots {
    run while session.holds_seed

    @zoom = Zoom.new()
  }

  fn move_pointer(event: PointerEvent) {
    @pointer_at = (event.client_x, event.client_y)
    @has_panned = false
  }

  // Of two quick taps on a swaying house, the second's click may land here.
  <div
    id="stage"
    class="stage"
    class.panned={@has_panned}
    role="presentation"
    data-allow-double-press=""
    on.pointermove={move_pointer(event)}
    ...
  >
    <Zoomable
      label="Town view"
      fills
      wheel_zooms
      most={most_zoom}
      zoom={edit @zoom}
      on.pointerdown={follow_focus.stop()}
      on.wheel={follow_focus.stop()}
    >
      children()
    </Zoomable>
  </div>
}

// This is for a key that's about to move the focus. After a roof is built, the camera's glide can
// carry the house out of view, so it's followed until that ends or a pointer takes over.
pub action follow_focus() {
  skip if running

  while @zoom.scale > 1.0 {
    _ = await Window.next_frame()
    await next_draw()
    pan_to_focus()
    if not motion.is_gliding { return }
  }
}

// If a house has the focus and its middle is out of view, this centers it as far as the edges
// allow.
fn pan_to_focus() {
  house = page.rect(".site:focus .ring, .house:focus .wall") else return
  scene = page.rect(".scene") else return
  stage = page.rect(".stage") else return
  (across, down) = (Extent(stage.width, stage.width), Extent(stage.height, stage.height))

  // The house is placed by its share of the scene, which holds even in the middle of another pan.
  x = drawn_at((house.x + house.width / 2.0 - scene.x) / scene.width, @zoom.x, @zoom.scale, across)
  y = drawn_at((house.y + house.height / 2.0 - scene.y) / scene.height, @zoom.y, @zoom.scale, down)
  if 0.0 <= x <= stage.width and 0.0 <= y <= stage.height { return }

  (middle_x, middle_y) = (stage.width / 2.0, stage.height / 2.0)
  pan = Motion { x: middle_x, y: middle_y, dx: middle_x - x, dy: middle_y - y }
  @zoom.follow(pan, across, down, most_zoom)
  @has_panned = true

  // In a small window, the browser may have scrolled the page toward where the house was.
  Window.scroll_into_view("stage")
}

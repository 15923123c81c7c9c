// The controls in the picture: the houses that can take a roof.
import ../rules/frames { Frame }
import ../rules/outlines { Outline }
import ../rules/roofs { Roof }
import ../rules/tree { Obstacle }
import ../session
import ../words
import ./units { Spot, placement, upright }
import ./viewport

const double_click_milliseconds = 300.0

// The picture's frame zooms in at two presses that are up to about 350 ms apart.
const zoom_milliseconds = 400.0

var last_built_at: F64? = none
var last_clicked_at: F64? = none

// A press that closely follows a click on a site is part of building, so the frame mustn't hear it.
pub fn keep_from_zooming(press: PointerEvent) {
  if @last_clicked_at is some(then) and press.time_stamp - then < zoom_milliseconds {
    press.stop_propagation()
  }
}

pub view Site(house: Int, frame: Frame) {
  // A finger can't hover, so its first tap only tries the roof on.
  var is_first_tap = false
  live is_blocked = session.town.tree.obstacle(house, session.roof) is not none
  live size = session.town.lodging.rooms.get(house).map(room => words.room_size(room)) else ""

  fn click(event: PointerEvent) {
    @last_clicked_at = event.time_stamp

    // The second half of a double click would land on a house that the first had just built.
    if @last_built_at is some(then) and event.time_stamp - then < double_click_milliseconds {
      return
    }

    if @is_first_tap {
      session.aim_at(house)
    } else if session.build(house) {
      @last_built_at = event.time_stamp
    }

    @is_first_tap = false
  }

  fn press_key(event: KeyEvent) {
    if event.repeat { return }

    // The pointer may have taken the roof to another house, and then it's first brought back.
    if session.aim is some(other) and other != house {
      session.aim_at(house)
      return
    }

    next = session.town.lodging.rooms.size
    if not session.build(house) { return }
    Window.focus(if session.is_over { "ending" } else { "site-{next}" })
    viewport.follow_focus()
  }

  <g
    id="site-{house}"
    class="site"
    class.blocked={@is_blocked}
    class.aimed={session.aim == house}
    class.first={house == 0}
    role="button"
    tabindex="0"
    aria-label="Roof house {house + 1}, {@size}{if @is_blocked { ", blocked" } else { "" }}"
    transform={placement(frame)}
    on.pointerenter={if viewport.is_hovering(event) { session.aim_at(house) }}
    on.pointerleave={
      if viewport.is_hovering(event) and session.aim == house { session.aim_at(none) }
    }
    on.focus={session.aim_at(house)}
    on.pointerdown={@is_first_tap = event.touch and session.aim != house}
    on.click={click(event)}
    on.keydown.enter={press_key(event)}
    on.keydown.space.prevent={press_key(event)}
  >
    // The air over a blocked house may be another house's, so it doesn't catch the pointer.
    if not @is_blocked or session.aim == house {
      <path class="reach" d="M-50-50v-30a50 50 0 0 1 100 0v30z"/>
    }
    <rect class="ring" x="-50" y="-50" width="100" height="100"/>
    <path class="rafters" d="M-44-54l44-42 44 42z"/>
    <path
      class="sign"
      transform={upright(frame, Spot { x: 0.0, y: -70.0 })}
      d={if @is_blocked { "M-6-76l12 12m0-12l-12 12" } else { "M-9-70h18M0-79v18" }}
    />
  </g>
}

// What the roof on this frame would add to the score, which is shown just beyond its two houses.
pub view Gain(frame: Frame, points: Int) {
  live up = Spot(frame.left_eave()) - Spot(frame.left_foot())
  live spot = Spot(frame.middle()) + @up * (1.65 + 14.0 / @up.x.hypot(@up.y))

  <text class="gain" x={@spot.x} y={@spot.y}>
    if points < 0 { "−{-points}" } else { "+{points}" }
  </text>
}

// A dashed sketch of the houses that can't be built, and of the one that's in their way.
pub view Clash(frames: [Frame], site: Int, roof: Roof, obstacle: Obstacle) {
  <g class="clash">
    if obstacle is :collision(house) | :collision_in_wind(house) {
      <path class="struck" d={path_round(frames[house].outline)}/>
    }
    <path class="sketch" d={sketch(frames[site], roof)}/>
  </g>
}

fn sketch(frame: Frame, roof: Roof) -> Text {
  var roofed = copy frame
  (left, right) = roofed.raise_roof(F64(roof.left_angle()))
  path_round(left.outline) + path_round(right.outline)
}

fn path_round(outline: Outline) -> Text {
  "M{outline.corners.map(corner => Spot(corner).pair()).join(" ")}z"
}

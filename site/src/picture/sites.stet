// The controls in the picture: the houses that can take a roof, and the plots that can take a
// sapling.
import ../presses
import ../rules/frames { Frame }
import ../rules/plots { Plot }
import ../session { Target }
import ../words
import ./units { Spot, air_over_site, placement, upright }

// The air over a house is an arch, whose round top is 50 high.
const reach = "M-50-50v-{air_over_site - 50}a50 50 0 0 1 100 0v{air_over_site - 50}z"

pub view Site(house: Int, frame: Frame) {
  live is_blocked = session.obstacle_at(:house(house)) is not none
  live size = session.town.lodging.rooms.get(house).map(room => words.room_size(room)) else ""

  <Control
    id="site-{house}"
    class.first={house == 0}
    target={:house(house)}
    frame={frame}
    label="Roof house {house + 1}, {@size}"
    is_blocked={@is_blocked}
  >
    // The air over a blocked house may be another house's, so it doesn't catch the pointer.
    if not @is_blocked or session.aim == :house(house) {
      <path class="reach" d={reach}/>
    }
    <rect class="ring" x="-50" y="-50" width="100" height="100"/>
    <path class="rafters" d="M-44-54l44-42 44 42z"/>
    <path class="sign" transform={upright(frame, Spot { x: 0.0, y: -70.0 })} d={sign(@is_blocked)}/>
  </Control>
}

pub view PlotSite(plot: Plot) {
  live is_blocked = session.obstacle_at(:plot(plot)) is not none

  <Control
    id="plot-{plot.name}"
    class="plot"
    target={:plot(plot)}
    frame={Frame.sapling(plot)}
    label="Plant the {plot.label} plot"
    is_blocked={@is_blocked}
  >
    <rect class="ring" x="-50" y="-50" width="100" height="100"/>
    <path class="stakes" d="M-47-47h94v94h-94z"/>
    <path class="sign" transform="scale(2) translate(0 70)" d={sign(@is_blocked)}/>
  </Control>
}

fn sign(is_blocked: Bool) -> Str {
  if is_blocked { "M-6-76l12 12m0-12l-12 12" } else { "M-9-70h18M0-79v18" }
}

// What a house and a plot share. presses.stet decides what comes of its events.
view Control(target: Target, frame: Frame, label: Str, is_blocked: Bool, children: view(), ...g) {
  <g
    class="site"
    class.blocked={is_blocked}
    class.aimed={session.aim == target}
    role="button"
    tabindex="0"
    aria-label="{label}{if is_blocked { ", blocked" } else { "" }}"
    transform={placement(frame)}
    on.pointerenter={presses.enter_site(target, event)}
    on.pointerleave={presses.leave_site(target, event)}
    on.pointerdown={presses.press_site(target, event)}
    on.click={presses.click_site(target, event)}
    on.focus={presses.focus_site(target)}
    on.keydown.enter={presses.build_by_key(target, event)}
    on.keydown.space.prevent={presses.build_by_key(target, event)}
    ...
  >
    children()
  </g>
}

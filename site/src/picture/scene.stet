// The whole picture of the town. While a move is being tried, this shows how it would turn out.
import ../presses
import ../rules/bridges { find_bridges }
import ../session
import ../words
import ./camera { height_of_sites }
import ./footbridge { Footbridge }
import ./houses { House }
import ./marks { Clash, Gain }
import ./motion
import ./scenery { Backdrop, Gradients, SunPool }
import ./sites { PlotSite, Site }
import ./viewport

live frames = motion.pose.frames
live sites_height = height_of_sites(session.town.tree)
live bridges = find_bridges(session.shown.tree)

// Only this house can take the focus, or else Tab would have to pass them all to reach a site.
var visited: Int? = none

// Moves the focus on or back by one house, starting at either end, and so shows its tooltip.
pub fn visit_house(step: Int) {
  next = if @visited is some(last) { last + step } else { min(step, 0) }
  house = next.floor_mod(session.town.lodging.rooms.size)
  session.aim_at(none)
  @visited = house
  Window.focus("house-{house}")
  viewport.follow_focus()
}

pub view Scene() {
  <svg
    class="scene"
    viewBox={motion.view.view_box()}
    style.--lift="{motion.view.lift}rem"
    style.--view-per-sites="{motion.view.height() / @sites_height}"
    preserveAspectRatio="xMidYMax meet"
    role="group"
    aria-label="The town"
    on.pointerdown={presses.press_picture(event)}
  >
    <Gradients/>
    <Backdrop/>
    <g>
      for i, pool in session.shown.deal.pools key i {
        <SunPool
          pool={pool}
          is_reached={session.shown.has_reached(pool)}
          has_prize={session.shown.mode == :dealt}
        />
      }
    </g>
    <g>
      for bridge in @bridges key (bridge.from.house, bridge.to.house) {
        <Footbridge
          bridge={bridge}
          frames={@frames}
          is_crossing={bridge.joins_trees(session.shown.tree.plan)}
        />
      }
    </g>
    <g>
      for i, room in session.shown.lodging.rooms key i {
        <House
          id="house-{i}"
          tabindex={if @visited == i { -1 } else { none }}
          frame={@frames[i]}
          tenant={room.tenant}
          label={words.letting(session.shown, i)}
          is_sunny={session.shown.is_sunny(i)}
          is_planned={i >= session.town.lodging.rooms.size}
        />
      }
    </g>
    if session.holds_seed {
      for plot in session.town.tree.open_plots() { <PlotSite plot={plot}/> }
    } else if not session.is_over {
      for house in session.town.tree.open_sites() { <Site house={house} frame={@frames[house]}/> }
    }
    if session.aim is some(target) and session.obstacle is some(obstacle) {
      <Clash frames={@frames} target={target} roof={session.roof} obstacle={obstacle}/>
    }
    if session.aim is some(target) and session.gain is some(points) {
      <Gain frames={@frames} target={target} points={points}/>
    }
  </svg>
}

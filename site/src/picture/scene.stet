// The whole picture of the town. While a roof is being tried on, this shows how it would turn out.
import ../session
import ./houses { House }
import ./scenery { Backdrop, Gradients, SunPool }
import ./sites { Clash, Site }

live frames = session.shown.tree.still.frames

pub view Scene() {
  <svg
    class="scene"
    viewBox="-420 -480 840 506"
    preserveAspectRatio="xMidYMax meet"
    role="group"
    aria-label="The town"
  >
    <Gradients/>
    <Backdrop/>
    for i, pool in session.shown.deal.pools key i {
      <SunPool
        pool={pool}
        is_reached={session.shown.has_reached(pool)}
        has_prize={session.shown.mode == :dealt}
      />
    }
    for i, room in session.shown.lodging.rooms key i {
      <House
        frame={@frames[i]}
        tenant={room.tenant}
        is_planned={i >= session.town.lodging.rooms.size}
      />
    }
    if not session.is_over {
      for house in session.town.tree.open_sites() { <Site house={house} frame={@frames[house]}/> }
    }
    if session.aim is some(site) and session.obstacle is some(obstacle) {
      <Clash frames={@frames} site={site} roof={session.roof} obstacle={obstacle}/>
    }
  </svg>
}

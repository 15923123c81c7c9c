// The whole picture of the town.
import ../session
import ./houses { House }
import ./scenery { Backdrop, Gradients, SunPool }

pub view Scene() {
  <svg
    class="scene"
    viewBox="-420 -480 840 506"
    preserveAspectRatio="xMidYMax meet"
    role="group"
    aria-label="The town"
  >
    <Gradients/>
    <Backdrop/>
    for i, pool in session.town.deal.pools key i {
      <SunPool
        pool={pool}
        is_reached={session.town.has_reached(pool)}
        has_prize={session.town.mode == :dealt}
      />
    }
    for i, room in session.town.lodging.rooms key i {
      <House frame={session.town.tree.still.frames[i]} tenant={room.tenant}/>
    }
  </svg>
}

// A house, its roof and whoever is at its window. Nothing here is drawn outside the house's frame.
import ../rules/creatures { Creature, Species }
import ../rules/frames { Frame }
import ./portraits { Portrait }
import ./units { Spot, placement, upright, within }

const arch = "M-31 28v-34a31 31 0 0 1 62 0v34z"

// Bears build with logs, people with timber and plaster, cats with boards, and beetles with leaves.
table wall_pattern(species: Species?) -> Str {
  :bear   => "M-48-33h96M-48-16h96M-48 1h96M-48 18h96M-48 35h96"
  :person => "M-48-22l24-26M48-22l-24-26M-48 33h96M-24 33v15M0 33v15M24 33v15"
  :cat    => "M-38-48v96M-19-48v96M0-48v96M19-48v96M38-48v96"
  :beetle => "M-46-46l92 92M46-46l-92 92M0-48v96M-48 0h96"
  none    => "M-43-40h12M28-42h14M-42 41h16M24 41h12"
}

pub view House(
  frame: Frame,
  tenant: Creature?,
  label: Str,
  is_sunny: Bool,
  is_planned: Bool,
  ...g,
) {
  live species = tenant?.species

  <g
    class="house"
    class.sunny={is_sunny}
    role="img"
    aria-label={label}
    data-tip={label}
    class.planned={is_planned}
    data-home={@species?.name else "empty"}
    transform={placement(frame)}
    ...
  >
    <rect class="wall" x="-48.5" y="-48.5" width="97" height="97"/>
    <path class="pattern" d={wall_pattern(@species)}/>
    if tenant is some(creature) and creature.has_hammock {
      <Hammock frame={frame} creature={creature}/>
    } else {
      <path class="window" d={arch}/>
      if tenant is some(creature) {
        <g class="tenant"><Portrait creature={creature}/></g>
      } else {
        <path class="bars" d="M0-37v65M-31-4h62"/>
      }
    }
    <rect class="sill" x="-37" y="27" width="74" height="7" rx="2"/>
    if is_sunny { <WindowBox/> }
    if frame.peak() is some(peak) { <Attic peak={within(frame, peak)}/> }
  </g>
}

// The window is round, so that the hammock can hang level from its rim at any tilt.
view Hammock(frame: Frame, creature: Creature) {
  <circle class="window" cy="-7" r="35"/>
  <g class="hammock" transform={upright(frame, Spot { x: 0.0, y: -7.0 })}>
    <g class="tenant">
      <g transform="translate(0 -11) scale(0.8)"><Portrait creature={creature}/></g>
    </g>
    <path class="ropes" d="M-32-21l5 20M32-21l-5 20"/>
    <path class="sling" d="M-27-1q27 15 54 0c-6 31-48 31-54 0z"/>
    <path class="stripe" d="M-23 5q23 19 46 0"/>
  </g>
}

// Flowers grow on the sill of a house that's in the sun.
view WindowBox() {
  <path class="leaves" d="M-32 36h64"/>
  <path class="petals" d="M-28 36h0M-9 38h0M9 38h0M28 36h0"/>
  <path class="hearts" d="M-28 36h0M-9 38h0M9 38h0M28 36h0"/>
}

view Attic(peak: Spot) {
  live height = -50.0 - peak.y

  <g class="attic">
    <polygon class="roof" points="-50 -50 {peak.pair()} 50 -50"/>
    <path class="tiles" d={tile_rows(peak)}/>
    <circle class="window" cx={peak.x * 0.72} cy={-50.0 - @height * 0.42} r={@height * 0.19}/>
  </g>
}

// Every other row of tiles is darker.
fn tile_rows(peak: Spot) -> Text {
  rows = [0.0, 0.28, 0.56, 0.84].map(low => {
    high = low + 0.14
    "M{up_slope(-50.0, peak, low)} {up_slope(-50.0, peak, high)}"
      + " {up_slope(50.0, peak, high)} {up_slope(50.0, peak, low)}z"
  })

  rows.join("")
}

fn up_slope(eave_x: F64, peak: Spot, share: F64) -> Text {
  eave = Spot { x: eave_x, y: -50.0 }
  (eave + (peak - eave) * share).pair()
}

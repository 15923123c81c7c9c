// What's drawn over the town while a move is being tried: its gain, or why it's refused. Neither
// takes a press.
import ../rules/frames { Frame }
import ../rules/outlines { Outline }
import ../rules/roofs { Roof }
import ../rules/tree { Obstacle }
import ../session { Target }
import ./units { Spot }

// What the move would add to the score, which is shown just beyond its new houses.
pub view Gain(frames: [Frame], target: Target, points: Int) {
  live spot = match target {
    :house(site) => above(frames[site], 1.65)
    :plot(plot) => above(Frame.sapling(plot), 0.5)
  }

  <text class="gain" x={@spot.x} y={@spot.y}>
    if points < 0 { "−{-points}" } else { "+{points}" }
  </text>
}

// This is a little more than so many of a house's widths from its middle.
fn above(frame: Frame, widths: F64) -> Spot {
  up = Spot(frame.left_eave()) - Spot(frame.left_foot())
  Spot(frame.middle()) + up * (widths + 14.0 / up.x.hypot(up.y))
}

// A dashed sketch of the houses that can't be built, and of the one that's in their way.
pub view Clash(frames: [Frame], target: Target, roof: Roof, obstacle: Obstacle) {
  live refused = match target {
    :house(site) => sketch(frames[site], roof)
    :plot(plot) => path_round(Frame.sapling(plot).outline)
  }

  <g class="clash">
    if obstacle is :collision(house) | :collision_in_wind(house) {
      <path class="struck" d={path_round(frames[house].outline)}/>
    }
    <path class="sketch" d={@refused}/>
  </g>
}

fn sketch(frame: Frame, roof: Roof) -> Text {
  var roofed = copy frame
  (left, right) = roofed.raise_roof(F64(roof.left_angle()))
  path_round(left.outline) + path_round(right.outline)
}

fn path_round(outline: Outline) -> Text {
  "M{outline.corners.map(corner => Spot(corner).pair()).join(" ")}z"
}

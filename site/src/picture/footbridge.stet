// A bridge of rope and planks, which hangs between two doors as they sway. One that joins two
// trees is painted, and flies pennants.
import ../rules/bridges { Bridge }
import ../rules/frames { Frame }
import ./units { Spot, grid_per_unit }

const posts = 7

pub view Footbridge(bridge: Bridge, frames: [Frame], is_crossing: Bool) {
  live from = Spot(bridge.from.position(frames))
  live to = Spot(bridge.to.position(frames))
  live size =
    min(frames[bridge.from.house].width(), frames[bridge.to.house].width()) / grid_per_unit
  live rail = upward(@to - @from) * (@size * 0.22)

  <g class="footbridge" class.crossing={is_crossing}>
    <path class="glow" d={curve(@from, @to, @rail)} stroke-width={3.0 + @size * 0.14}/>
    if is_crossing { <path class="pennants" d={pennants(@from, @to, @rail)}/> }
    <path class="rope" d={railing(@from, @to, @rail)} stroke-width={0.3 + @size * 0.025}/>
    <path
      class="deck"
      d={curve(@from, @to, @rail)}
      stroke-width={0.5 + @size * 0.08}
      pathLength="36"
    />
  </g>
}

// The direction across a bridge that's nearer to straight up.
fn upward(span: Spot) -> Spot {
  across = Spot { x: span.y, y: -span.x } / span.x.hypot(span.y)
  if span.x >= 0.0 { across } else { across * -1.0 }
}

// The middle sags by half the height of the rail.
fn curve(from: Spot, to: Spot, rail: Spot) -> Text {
  "M{from.pair()} Q{((from + to) / 2.0 - rail).pair()} {to.pair()}"
}

fn railing(from: Spot, to: Spot, rail: Spot) -> Text {
  var path = curve(from + rail, to + rail, rail) + curve(from, to, rail)
  for post in 0..posts {
    path.add("M{foot_of(F64(post), from, to, rail).pair()}l{rail.pair()}")
  }

  path
}

// Where a post meets the deck, or the place between two posts.
fn foot_of(post: F64, from: Spot, to: Spot, rail: Spot) -> Spot {
  share = post / F64(posts - 1)
  from + (to - from) * share - rail * (2.0 * share * (1.0 - share))
}

// One hangs from the rail between each post and the next.
fn pennants(from: Spot, to: Spot, rail: Spot) -> Text {
  var path = ""
  for post in 0..posts - 1 {
    corners = [(0.15, 1.0), (0.5, 0.3), (0.85, 1.0)].map(
      ((along, up)) => (foot_of(F64(post) + along, from, to, rail) + rail * up).pair()
    )

    path.add("M{corners.join(" ")}z")
  }

  path
}

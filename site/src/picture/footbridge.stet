// A bridge of rope and planks, which hangs between two doors as they sway.
import ../rules/bridges { Bridge }
import ../rules/frames { Frame }
import ./units { Spot, grid_per_unit }

const posts = 7

pub view Footbridge(bridge: Bridge, frames: [Frame]) {
  live from = Spot(bridge.from.position(frames))
  live to = Spot(bridge.to.position(frames))
  live size =
    min(frames[bridge.from.house].width(), frames[bridge.to.house].width()) / grid_per_unit
  live rail = upward(@to - @from) * (@size * 0.22)

  <g class="footbridge">
    <path class="rope" d={railing(@from, @to, @rail)} stroke-width={0.3 + @size * 0.025}/>
    <path
      class="deck"
      d={curve(@from, @to, @rail)}
      stroke-width={0.5 + @size * 0.08}
      pathLength="36"
    />
  </g>
}

// The direction across a bridge that's nearer to straight up.
fn upward(span: Spot) -> Spot {
  across = Spot { x: span.y, y: -span.x } / span.x.hypot(span.y)
  if span.x >= 0.0 { across } else { across * -1.0 }
}

// The middle sags by half the height of the rail.
fn curve(from: Spot, to: Spot, rail: Spot) -> Text {
  "M{from.pair()} Q{((from + to) / 2.0 - rail).pair()} {to.pair()}"
}

fn railing(from: Spot, to: Spot, rail: Spot) -> Text {
  var path = curve(from + rail, to + rail, rail) + curve(from, to, rail)
  for post in 0..posts {
    share = F64(post) / F64(posts - 1)
    foot = from + (to - from) * share - rail * (2.0 * share * (1.0 - share))
    path.add("M{foot.pair()}l{rail.pair()}")
  }

  path
}

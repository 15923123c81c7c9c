// The wind changes the angles of each roof a little. The peak stays a right angle, so the houses
// stay square, and a branch bends by the sum of all the changes below it.
import math { tau }
import ./roofs { Roof, Tiles, whole_allowance }

// `phase` is how far the tree is through one swing, in radians.
pub data Wind { strength: F64 = 0.0, phase: F64 = 0.0 }

pub const gale_strength = 1.2

// This is in strength a second. It's well under the breeze's own pace, which is at least 0.5, so it
// can't keep a tree pressed against whatever is in its way.
const catch_up_rate = 0.1

// A new roof is tried at sixteen moments of a swing that's wider than any breeze makes.
pub const gales: List<Wind> =
  List.filled_by(16, i => Wind { strength: gale_strength, phase: F64(i) * tau / 16.0 })

// The wind after this many seconds. It comes in gusts, whose strength is at most 1.
pub fn breeze(seconds: F64) -> Wind {
  claim 0.0 < result.strength < gale_strength

  strength = 0.7 + 0.2 * wave(seconds, 17.0) + 0.1 * wave(seconds, 7.3)
  Wind { strength, phase: swing(seconds, 5.0) }
}

// The prover can't follow `sin`, so this range is checked on every call.
type Sine = F64 where -1.0 <= it <= 1.0

fn wave(seconds: F64, period: F64) -> Sine { swing(seconds, period).sin() }

fn swing(seconds: F64, period: F64) -> F64 { seconds.floor_mod(period) / period * tau }

// A wind as a point, which goes round still air once in each swing. Two winds that are close here
// bend a tree nearly alike.
data Drift { x: F64, y: F64 }
Drift is vector

fn Wind.drift(self) -> Drift { Drift { x: @phase.cos(), y: @phase.sin() } * @strength }

// This wind, once it has changed as the breeze does from `seconds` on, and has come a little closer
// to it. It's none once it has caught up.
pub fn Wind.carried_on(self, seconds: F64, elapsed: F64) -> Wind? {
  lag = @drift() - breeze(seconds).drift()
  (gap, closed) = (lag.x.hypot(lag.y), catch_up_rate * elapsed)
  if gap <= closed { return none }

  next = breeze(seconds + elapsed).drift() + lag * (1.0 - closed / gap)
  Wind { strength: next.x.hypot(next.y), phase: next.y.atan2(next.x) }
}

// The angle at the left corner of a roof in this wind, in degrees.
pub fn Wind.bend(self, roof: Roof, allowance: Tiles) -> F64 {
  angle = F64(roof.left_angle())

  // Small houses bend further, and later, so each gust runs up the tree like a wave.
  smallness = 1.0 - (F64(allowance) / F64(whole_allowance)).sqrt()
  push = @strength * (0.55 + 0.9 * smallness) * (@phase - 1.8 * smallness).sin()

  // A lopsided roof is stiffer, or else its smaller house would visibly swell and shrink.
  angle + push * (2.0 * angle).to_radians().sin()
}

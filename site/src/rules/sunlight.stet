// The pools of sunlight that hang in the sky, for branches to be steered into.
import random { Rng }
import ./frames { Frame }
import ./outlines { Point }

pub const pool_radius = 62_000.0

pub data Pool { center: Point }

// A house is in the sun if its window is, and that's in its middle.
pub fn Pool.shines_on(self, frame: Frame) -> Bool {
  @center.distance_to(frame.middle()) <= pool_radius
}

pub fn Pool.is_reached_by(self, frames: [Frame]) -> Bool { frames.any(frame => @shines_on(frame)) }

// Four pools are spread across the sky, from near ones to far ones in no set order.
pub fn scatter_pools(edit rng: Rng) -> List<Pool> {
  var distances = [240_000.0, 275_000.0, 310_000.0, 345_000.0]
  rng.shuffle(edit distances)

  origin = Frame.trunk().middle()
  var pools = List<Pool>()
  for i, bearing in [-66, -23, 23, 66] {
    angle = F64(bearing + rng.below(15) - 7).to_radians()
    (x, y) = (distances[i] * angle.sin(), F64(origin.y) - distances[i] * angle.cos())
    pools.push(Pool { center: Point.nearest(x, y) })
  }

  pools
}

test "pools are clear of the ground, the first house and each other" (seed: u32) {
  var rng = random.new(seed)
  pools = scatter_pools(edit rng)
  for i, pool in pools {
    expect F64(pool.center.y) < -pool_radius and not pool.shines_on(Frame.trunk())
    expect pools[..i].all(other => other.center.distance_to(pool.center) > 2.0 * pool_radius)
  }
}

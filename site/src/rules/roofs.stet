// The roofs that can be dealt. Each is a right-angled triangle, which lies on its longest side.
import json { Json }

// `pitch` is the angle of the longer slope, in degrees. The square on that slope has cos² of the
// area below it, and `share` gives that in ten-thousandths.
pub table Shape | label: Str | pitch: Int | share: Int {
  gable         | "Gable"    | 45         | 5000
  cottage       | "Cottage"  | 40         | 5868
  barn          | "Barn"     | 35         | 6710
  saltbox       | "Saltbox"  | 30         | 7500
  catslide      | "Catslide" | 25         | 8214
  lean_to       | "Lean-to"  | 20         | 8830
}

pub Shape is Json

// The floor allowance of the first house, which all the others are cut from.
pub const whole_allowance = 10_000

pub type Tiles = Int where 0 <= it <= whole_allowance

// The longer slope is on the left, unless the roof is flipped.
pub data Roof { shape: Shape, is_flipped: Bool = false }
pub Roof is Json

// Shares an allowance between the two houses on this roof, and gives the larger part first.
pub fn Roof.split(self, allowance: Tiles) -> (Tiles, Tiles) {
  claim result.0 + result.1 == allowance
  claim result.0 >= result.1

  // The larger part is within half a tile of its share.
  claim -5000 <= result.0 * 10_000 - allowance * @shape.share <= 5000

  larger = (allowance * @shape.share + 5000) / 10_000
  (larger, allowance - larger)
}

// The angle at the roof's left corner, in degrees.
pub fn Roof.left_angle(self) -> Int {
  if @is_flipped { 90 - @shape.pitch } else { @shape.pitch }
}

// How many degrees clockwise the larger and the smaller house are turned from the one below.
pub fn Roof.turns(self) -> (Int, Int) {
  claim (result.0 - result.1).abs() == 90

  // Each house leans out over its own slope, and the longer slope is the gentler one.
  spec pitch = @shape.pitch
  claim result == if @is_flipped { (pitch, pitch - 90) } else { (-pitch, 90 - pitch) }

  left = -@left_angle()
  if @is_flipped { (left + 90, left) } else { (left, left + 90) }
}

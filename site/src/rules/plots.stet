// The places on the ground where a sapling can be planted.
import json { Json }

// `offset` is how far its middle is to the right of the first house's, in hundredths of that
// house's width.
pub table Plot | label: Str   | offset: Int {
  far_left     | "far left"   | -350
  near_left    | "near left"  | -200
  near_right   | "near right" | 200
  far_right    | "far right"  | 350
}

pub Plot is Json

pub const sapling_allowance = 4900

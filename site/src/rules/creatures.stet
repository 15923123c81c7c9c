// The creatures who come looking for a room.

pub table Species | plural: Str | points: Int {
  bear            | "bears"     | 8
  person          | "people"    | 5
  cat             | "cats"      | 3
  beetle          | "beetles"   | 1
}

// `size` is the number of tiles that it needs, and `tolerance` is the most tilt that it can stand.
pub data Creature { name: Text, species: Species, size: Int, tolerance: Int }

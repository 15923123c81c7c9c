// The sentences that describe a town.
import ./rules/lodging { Room }
import ./rules/tree { Obstacle, smallest_allowance }

pub fn room_size(room: Room) -> Text { "{room.allowance.with_commas()} tiles at {room.tilt}°" }

pub fn refusal(obstacle: Obstacle) -> Text {
  match obstacle {
    :no_site => "That house has a roof already."
    :too_small =>
      "The smaller house would have under {smallest_allowance} tiles, too few even for a beetle."
    :ground => "That roof would push a house into the ground."
    :collision(_) => "That roof would run into another house."
    :collision_in_wind(_) => "That’s too close. The houses would knock together in the wind."
  }
}

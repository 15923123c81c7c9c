// What moves from frame to frame: the wind and the camera.
import storage
import ../rules/sway { Sway }
import ../session
import ./camera { Camera }

const glide_milliseconds = 900.0

// The sway is slow, so about 30 frames a second is smooth, and spares a phone's battery.
const sway_milliseconds = 30.0

// The browser's wish decides only until the switch has been used.
var wants_less_motion = Window.matches_media("(prefers-reduced-motion: reduce)")
live setting = storage.slot("square-houses.wind", not @wants_less_motion)
pub live is_windy = @setting.value

var last_sway = Sway(session.town.tree, 0.0)

live shown_sway = @last_sway.of(session.shown.tree)
pub live pose = if @is_windy { @shown_sway.pose } else { session.shown.tree.still }

live framing = Camera.framing(session.town, session.holds_seed)
pub var view = Camera.framing(session.town, session.holds_seed)
pub live is_gliding = @view != @framing

pub fn toggle_wind() { @setting.set(not @is_windy) }

task blow {
  run while @is_windy

  var last_frame = await Window.next_frame()
  loop {
    now = await Window.next_frame()
    if now - last_frame < sway_milliseconds { continue }

    // A hidden tab gets no frames, so a long gap counts as a short one.
    @last_sway = @shown_sway.after(min(now - last_frame, 250.0) / 1000.0)
    last_frame = now
  }
}

task glide {
  restart on @framing

  from = @view
  start = await Window.next_frame()
  while @is_windy {
    progress = (await Window.next_frame() - start) / glide_milliseconds
    if progress >= 1.0 { break }
    @view = from + (@framing - from) * (progress * progress * (3.0 - 2.0 * progress))
  }

  @view = @framing
}

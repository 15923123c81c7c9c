// The story of a press on a house, a plot or the Build button, in the order that it happens. The
// views only pass their events to these functions, which decide whether a move is tried or made.
import ./picture/viewport
import ./rules/game { Move }
import ./session { Target }

const double_click_milliseconds = 300.0

// The picture's frame zooms in at two presses that are up to about 350 ms apart.
const zoom_milliseconds = 400.0

// These are of the latest press, anywhere on the page.
var pressed_at: F64? = none
var is_finger = false

// The house or plot that a press last came down on, and when.
var landing: (Target, F64)? = none

// The moves of the town that was being forecast when a finger last came down.
var tried: List<Move>? = none

// When a house or a plot was last clicked, and when such a click last made a move.
var clicked_at: F64? = none
var built_at: F64? = none

// 1. A mouse or a stylus tries a move by hovering. A finger can't, so its first tap does that.

pub fn enter_site(target: Target, pointer: PointerEvent) {
  if viewport.is_hovering(pointer) { session.aim_at(target) }
}

pub fn leave_site(target: Target, pointer: PointerEvent) {
  if viewport.is_hovering(pointer) and session.aim == target { session.aim_at(none) }
}

// 2. A pointer of any kind comes down. Its event bubbles from the site, if it's on one, to the
// picture, the zoom's frame and the page. Nothing is built yet.

pub fn press_site(target: Target, press: PointerEvent) { @landing = (target, press.time_stamp) }

// A press that closely follows a click on a site is part of building, so the frame mustn't hear it
// and zoom. Stopping it keeps it from the page too, so it's handed over here.
pub fn press_picture(press: PointerEvent) {
  if is_soon_after(press, @clicked_at, zoom_milliseconds) {
    press.stop_propagation()
    press_page(press)
  }
}

// Every press has to end up here. The town moves, and a browser gives a wide finger's click to a
// control nearby, so the control that's clicked may never have been pressed.
pub fn press_page(press: PointerEvent) {
  @pressed_at = press.time_stamp
  @is_finger = press.touch
  if press.touch { @tried = session.preview?.moves }
}

fn is_soon_after(event: PointerEvent, earlier: F64?, milliseconds: F64) -> Bool {
  earlier is some(then) and event.time_stamp - then < milliseconds
}

// 3. The pointer lifts, and the browser clicks whatever is under it by then. A small house can sway
// out from under a finger, so a tap belongs to where it came down.

pub fn click_site(target: Target, click: PointerEvent) {
  click_target(take_tapped(click) else target, click)
}

// This is for a tap whose house has left only the sky or a roofed one under it. A site's click
// bubbles here too, but its landing has been taken by then.
pub fn click_picture(click: PointerEvent) {
  if take_tapped(click) is some(target) { click_target(target, click) }
}

// Where this tap came down, if it's a tap and that was on a site.
fn take_tapped(click: PointerEvent) -> Target? {
  (target, landed_at) = try @landing.take()

  // An event has one time stamp wherever it's heard, so any other time is an earlier press's.
  if landed_at != @pressed_at or not is_tap(click) { return none }

  // A key may have swapped the houses for the plots since.
  if (target is :plot(_)) == session.holds_seed { target } else { none }
}

// Not every browser says that a click was a finger's. One that a key made has no count.
fn is_tap(click: PointerEvent) -> Bool { click.touch or (@is_finger and click.click_count > 0) }

fn click_target(target: Target, click: PointerEvent) {
  @clicked_at = click.time_stamp

  // The second half of a double click would land on a house that the first had just built.
  if is_soon_after(click, @built_at, double_click_milliseconds) { return }

  if try_or_build(target, click) { @built_at = click.time_stamp }
}

// 4. The move is tried, and then made, unless it's a tap's and wasn't already being tried when the
// finger came down. A click on Build comes straight here. Returns whether the move was made.

pub fn try_or_build(target: Target, click: PointerEvent) -> ignorable Bool {
  session.aim_at(target)
  if is_tap(click) and session.preview?.moves != @tried { return false }
  session.build(target)
}

// The keyboard takes none of those steps. The focus tries a move, and Enter or Space makes it.

pub fn focus_site(target: Target) { session.aim_at(target) }

pub fn build_by_key(target: Target, key: KeyEvent) {
  if key.repeat { return }

  // The pointer may have taken the aim elsewhere, and then it's first brought back.
  if session.aim is some(other) and other != target {
    session.aim_at(target)
    return
  }

  next = session.town.lodging.rooms.size
  if not session.build(target) { return }
  Window.focus(if session.is_over { "ending" } else { "site-{next}" })
  viewport.follow_focus()
}

// What a click or a tap on a house, a plot or the Build button does. A finger can't hover, so it
// makes a move only if that was already being tried when it came down.
import ./rules/game { Move }
import ./session { Target }

var is_finger = false

// The moves of the town that was being forecast when a finger last came down.
var tried: List<Move>? = none

// The house or plot that the latest press came down on, and when.
var touched: (Target, F64)? = none

pub fn touch(target: Target, press: PointerEvent) { @touched = (target, press.time_stamp) }

// This has to hear every press on the page. The town moves, and a browser gives a wide finger's
// click to a control nearby, so the control that's clicked may never have been pressed.
pub fn hear(press: PointerEvent) {
  @is_finger = press.touch
  if press.touch { @tried = session.preview?.moves }
  if @touched?.1 != press.time_stamp { @touched = none }
}

// Not every browser says that a click was a finger's. One that a key made has no count.
fn is_tap(click: PointerEvent) -> Bool { click.touch or (@is_finger and click.click_count > 0) }

// A small house can sway out from under a finger, so a tap belongs to where it came down, unless a
// key has swapped the houses for the plots since.
pub fn take_touched(click: PointerEvent) -> Target? {
  (target, _) = try @touched.take()
  if is_tap(click) and (target is :plot(_)) == session.holds_seed { target } else { none }
}

// Returns whether it was built.
pub fn try_or_build(target: Target, click: PointerEvent) -> ignorable Bool {
  session.aim_at(target)
  if is_tap(click) and session.preview?.moves != @tried { return false }
  session.build(target)
}

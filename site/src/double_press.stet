// Makes a double press on a line's cross remove just that line, and do nothing else.
//
// The form closes up after the first press, so the second lands on something else. Stet drops it if
// that's another control, which it can tell as long as each line keeps its own. But it lets one
// through if it's a key's, if the mouse has slipped, or if it lands on no control. Those stop here.

// Even a slow and unsteady double click is within these. Every press of a key is at the same point.
const longest_gap_ms = 750.0
const longest_slip_pixels = 32.0

var last_removal: PointerEvent? = none

// Says whether a press on a cross may remove its line, and if so, guards against a repeat of it.
pub fn admit(press: PointerEvent) -> Bool {
  if is_repeat(press) { return false }
  @last_removal = press
  true
}

// A repeat that lands anywhere else in the dialog mustn't take the focus or select any words.
pub fn smother(press: PointerEvent) {
  if is_repeat(press) { press.prevent_default() }
}

fn is_repeat(press: PointerEvent) -> Bool {
  first = @last_removal else return false
  slip = max((press.client_x - first.client_x).abs(), (press.client_y - first.client_y).abs())
  press.time_stamp - first.time_stamp < longest_gap_ms and slip < longest_slip_pixels
}

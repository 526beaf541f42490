// A stray press is one that wasn't meant for what it lands on. A control that waits for a click
// gets none from it, but one that follows the pointer has to ask.
import ./presses/coasting
import ./presses/double_press

// Whether the latest press only stopped the page from coasting, or is the second half of a double
// press that closed a dialog. News of a scroll can come late, so ask again when the press ends.
pub fn is_stray() -> Bool {
  coasting.was_stopped_by_press() or double_press.is_second_half
}

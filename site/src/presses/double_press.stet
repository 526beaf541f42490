// Notices the second half of a double tap or click whose first half closed a dialog, and holds back
// its click from whatever was behind.
import browser

const longest_gap = 500ms

// How many pixels apart the halves may land. A mouse barely moves between two clicks, while a
// finger is lifted, and comes down anywhere within about its own width.
const mouse_reach = 10.0
const finger_reach = 40.0

// A press on a dialog, and the latest that a second half can begin.
data FirstHalf { x: F64, y: F64, deadline: MonotonicTime }

var first_half: FirstHalf? = none

// Whether the latest press is a second half.
pub var is_second_half = false

task watch_presses {
  window.on_pointerdown(event => note_press(event), capture: true)
  window.on_pointerup(_ => note_release(), capture: true)
  window.on_mousedown(event => hold_back(event), capture: true)
  window.on_click(event => {
    hold_back(event)

    // A screen reader's next click may come with no press.
    @is_second_half = false
  }, capture: true)
}

fn note_press(event: browser.PointerEvent) {
  // The notice that a save failed goes as a dialog does.
  is_on_dialog = event.target?.as<Element>()?.closest("dialog, [role=alert]") is not none
  @is_second_half = not is_on_dialog and follows_first_half(event)
  if is_on_dialog {
    deadline = Clock.monotonic() + longest_gap
    @first_half = FirstHalf { x: event.client_x, y: event.client_y, deadline }
  } else if not @is_second_half {
    @first_half = none
  }
}

fn follows_first_half(event: browser.PointerEvent) -> Bool {
  first = @first_half else return false
  reach = if event.pointer_type == "mouse" { mouse_reach } else { finger_reach }
  Clock.monotonic() <= first.deadline
    and (event.client_x - first.x).hypot(event.client_y - first.y) <= reach
}

// The gap counts from when the first half is let go, however long it was held.
fn note_release() {
  if not @is_second_half and edit @first_half is some(first) {
    first.deadline = Clock.monotonic() + longest_gap
  }
}

// A click by the keyboard has a `detail` of 0.
fn hold_back(event: MouseEvent) {
  if not @is_second_half or event.detail == 0 { return }
  event.prevent_default()
  event.stop_propagation()
}

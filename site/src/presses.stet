// Notices a press that wasn't meant for what it lands on. That's a touch that stops the page from
// coasting, or the second half of a double tap or click whose first half closed a dialog.
import browser

const longest_double_press = 500ms

// The page counts as moving for this long after it has scrolled.
const settling_time = 150ms

// A busy page may go this long between two steps of one scroll.
const longest_stall = 500ms

// `time` is when it was pressed, and then when it was let go.
data Press { x: F64, y: F64, time: MonotonicTime, is_on_dialog: Bool }

var last_press: Press? = none
var is_second_half = false

// Whether the browser has taken the latest press over, to scroll.
var is_taken_over = false

// When that finger last moved, or its scroll last went on. Any other scroll doesn't count.
var pushed_at = MonotonicTime.distant_past()
var scrolled_at = MonotonicTime.distant_past()
var pressed_at = MonotonicTime.distant_future()

// Whether the latest press is such a one. News of a scroll can come late, so ask again at its end.
pub fn is_stray() -> Bool {
  @is_second_half or @pressed_at - @scrolled_at < settling_time
}

task watch_presses {
  window.on_pointerdown(event => note_press(event), capture: true)
  window.on_pointerup(_ => {
    if not @is_second_half and edit @last_press is some(press) { press.time = Clock.monotonic() }
  }, capture: true)

  // The browser itself sends no click for a touch that stops a scroll.
  window.on_mousedown(event => hold_back(event), capture: true)
  window.on_click(event => {
    hold_back(event)

    // A screen reader's next click may come with no press.
    @is_second_half = false
  }, capture: true)
}

task watch_scrolling {
  window.on_pointercancel(_ => (@is_taken_over, @pushed_at) = (true, Clock.monotonic()))
  window.on_touchmove(_ => if @is_taken_over { @pushed_at = Clock.monotonic() }, passive: true)
  window.on_scroll(_ => note_scroll())

  // A page that's zoomed in scrolls this first.
  window.visual_viewport?.on_scroll(_ => note_scroll())
}

fn note_press(event: browser.PointerEvent) {
  // The notice that a save failed goes as a dialog does.
  dialog = event.target?.as<Element>()?.closest("dialog, [role=alert]")
  press = Press {
    x: event.client_x,
    y: event.client_y,
    time: Clock.monotonic(),
    is_on_dialog: dialog is not none,
  }

  reach = if event.pointer_type == "mouse" { 10.0 } else { 40.0 }
  (@pressed_at, @is_taken_over) = (press.time, false)
  @is_second_half = @last_press is some(first)
    and first.is_on_dialog
    and not press.is_on_dialog
    and press.time - first.time <= longest_double_press
    and (press.x - first.x).hypot(press.y - first.y) <= reach
  if not @is_second_half { @last_press = press }
}

// A click by the keyboard has a `detail` of 0.
fn hold_back(event: MouseEvent) {
  if not @is_second_half or event.detail == 0 { return }
  event.prevent_default()
  event.stop_propagation()
}

fn note_scroll() {
  now = Clock.monotonic()
  if now - @pushed_at <= longest_stall { (@pushed_at, @scrolled_at) = (now, now) }
}

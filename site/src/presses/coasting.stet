// Notices a touch that only stops the page as it coasts from a flick. The browser sends no click
// for that touch, so there's nothing to hold back here.
import browser

// The page counts as moving for this long after it has scrolled.
const settling_time = 150ms

// A busy page may go this long between two steps of one scroll.
const longest_stall = 500ms

// Whether the browser has taken the latest press over, to scroll.
var is_taken_over = false

// When that finger last moved, or its scroll last went on. Any other scroll doesn't count.
var pushed_at = MonotonicTime.distant_past()

var moving_until = MonotonicTime.distant_past()
var pressed_at = MonotonicTime.distant_future()

// News of a scroll can come after the press that stopped it. That puts `moving_until` past the
// press, and is meant to, so the answer can change while the press is held.
pub fn was_stopped_by_press() -> Bool { @pressed_at < @moving_until }

task watch_scrolling {
  window.on_pointerdown(
    _ => (@pressed_at, @is_taken_over) = (Clock.monotonic(), false),
    capture: true,
  )
  window.on_pointercancel(_ => (@is_taken_over, @pushed_at) = (true, Clock.monotonic()))
  window.on_touchmove(_ => if @is_taken_over { @pushed_at = Clock.monotonic() }, passive: true)
  window.on_scroll(_ => note_scroll())

  // A page that's zoomed in scrolls this first.
  window.visual_viewport?.on_scroll(_ => note_scroll())
}

fn note_scroll() {
  now = Clock.monotonic()
  if now - @pushed_at <= longest_stall { (@pushed_at, @moving_until) = (now, now + settling_time) }
}

// Sliding a strip in the diagram. It's only a trial until the pointer lets go, so anything else
// that ends the trial ends the slide too. Nothing is selected until then either, since a touch may
// turn out to be a scroll.
import ../draw/chart { Chart, left_margin }
import ../game
import ../presses
import ../rules/signal { Beat, beat_at, start_for_green }

data Grip { pointer: Int, x: F64, start: Beat }

pub helper strip_drag(chart: Chart) {
  var grip: Grip? = none
  pub var is_over_strip = false

  pub fn press(event: PointerEvent) {
    if event.button != 0 or event.x < left_margin or presses.is_stray() { return }
    stop = game.trip.stops[chart.stop_at(event.y) else return]

    // A strip that has its beat stays where it is. A blank one turns green under the pointer.
    now = beat_at(nearest(chart.time_at(event.x)))
    start = game.notes[stop.junction].answer() else start_for_green(stop.street, now)
    @grip = Grip { pointer: event.id, x: event.x, start }
    game.try_out(stop.junction, start)
  }

  pub fn move(event: PointerEvent) {
    @is_over_strip = chart.stop_at(event.y) is not none and event.x >= left_margin
    held = @grip else return
    trial = game.trial else return
    if held.pointer != event.id { return }
    slid = nearest((event.x - held.x) / chart.beat_width())
    game.try_out(trial.junction, beat_at(held.start + slid))
  }

  pub fn release(event: PointerEvent) {
    if presses.is_stray() {
      cancel()
    } else if @grip?.pointer == event.id {
      finish_slide()
    } else if event.button == 0 and event.x < left_margin {
      select_label(event.y)
    }
  }

  fn finish_slide() {
    @grip = none
    trial = game.trial else return
    game.select_junction(trial.junction)
    game.write(:fill(trial.beat))
  }

  // The junctions' letters are in the left margin, where a press takes no grip.
  fn select_label(y: F64) {
    game.select_junction(game.trip.stops[chart.stop_at(y) else return].junction)
  }

  pub fn cancel() {
    @grip = none
    game.end_trial()
  }
}

fn nearest(beats: F64) -> Int {
  beats.round().to_int() else panic("the diagram has no width")
}

// Sliding a strip in the diagram. It's only a trial until the pointer lets go, so anything else
// that ends the trial ends the slide too.
import ../draw/chart { Chart, left_margin }
import ../game
import ../rules/signal { Beat, beat_at, start_for_green }

data Grip { pointer: Int, x: F64, start: Beat }

pub helper strip_drag(chart: Chart) {
  var grip: Grip? = none
  pub var is_over_strip = false

  pub fn press(event: PointerEvent) {
    if event.button != 0 { return }
    stop = game.trip.stops[chart.stop_at(event.y) else return]
    game.select_junction(stop.junction)
    if event.x < left_margin { return }

    // A strip that has its beat stays where it is. A blank one turns green under the pointer.
    now = beat_at(nearest(chart.time_at(event.x)))
    start = game.notes[stop.junction].answer() else start_for_green(stop.street, now)
    @grip = Grip { pointer: event.id, x: event.x, start }
    game.try_out(start)
  }

  pub fn move(event: PointerEvent) {
    @is_over_strip = chart.stop_at(event.y) is not none and event.x >= left_margin
    held = @grip else return
    if held.pointer != event.id or game.trial is none { return }
    game.try_out(beat_at(held.start + nearest((event.x - held.x) / chart.beat_width())))
  }

  pub fn release(event: PointerEvent) {
    if @grip?.pointer != event.id { return }
    @grip = none
    if game.trial is some(beat) { game.write(:fill(beat)) }
  }

  pub fn cancel() {
    @grip = none
    game.try_out(none)
  }
}

fn nearest(beats: F64) -> Int {
  beats.round().to_int() else panic("the diagram has no width")
}

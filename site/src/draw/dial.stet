// A junction's dial, which shows the starting beats that the player has left open.
import ../rules/signal { Beat, all_beats, cycle }
import ./colors
import ./pen { Pen }
import ./point { Point }

pub const radius = 27.0

pub fn draw(pen: Pen, center: Point, name: Str, starts: [Beat], is_selected: Bool) {
  if is_selected {
    pen.glow(center, 2.4 * radius, colors.ink, 0.3)
    pen.ring(center, radius + 5.0, colors.ink, 3.0)
  }

  if starts is [start] {
    pen.disc(center, radius, colors.amber)
    pen.text("{start}", center, 30.0, colors.night)
  } else {
    pen.disc(center, radius, colors.night)
    pen.ring(center, radius - 1.0, colors.dim, 1.5)
    draw_open_beats(pen, center, starts)
  }

  draw_name(pen, center, name, is_selected)
}

pub fn draw_name(pen: Pen, center: Point, name: Str, is_selected: Bool) {
  pen.badge(name, center.moved(-radius - 2.0, -radius - 2.0), 12.0, is_selected)
}

fn draw_open_beats(pen: Pen, center: Point, starts: [Beat]) {
  if starts.size == cycle { return pen.text("?", center, 26.0, colors.dim) }
  for start in starts {
    place = center.moved(F64(start % 3 - 1) * 12.5, F64(start / 3) * 17.0 - 8.5)
    pen.text("{start}", place, 16.0, colors.amber)
  }
}

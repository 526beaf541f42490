// The few shapes that the pictures are made of.
import browser
import math { tau }
import ./colors
import ./point { Point }

pub type Pen { context: CanvasRenderingContext2D }

// Wipes the canvas, and gives it a pixel for each of the screen's. The pen's units are such that
// the canvas is `width` across.
pub fn for_canvas(canvas: HTMLCanvasElement, width: F64) -> Pen? {
  box = canvas.get_bounding_client_rect()
  if box.width == 0.0 or width == 0.0 { return none }
  ratio = window.device_pixel_ratio
  canvas.width = (box.width * ratio).round().to_int_clamped(1, 8192)
  canvas.height = (box.height * ratio).round().to_int_clamped(1, 8192)
  context = try canvas.get_context("2d")
  scale = box.width * ratio / width
  context.scale(scale, scale)
  context.line_cap = :round
  context.line_join = :round
  context.text_align = :center
  context.text_baseline = :middle
  Pen { context }
}

pub fn Pen.line(self, points: [Point], color: Str, width: F64 = 1.0, dashes: List<F64> = []) {
  @follow(points)
  @context.set_line_dash(dashes)
  @stroke(color, width)
  @context.set_line_dash(List<F64>())
}

pub fn Pen.polygon(self, points: [Point], color: Str) {
  @follow(points)
  @fill(color)
}

pub fn Pen.box(self, corner: Point, width: F64, height: F64, color: Str, radius: F64 = 0.0) {
  @context.begin_path()
  @context.round_rect(corner.x, corner.y, width, height, radius)
  @fill(color)
}

pub fn Pen.disc(self, center: Point, radius: F64, color: Str) {
  @context.begin_path()
  @context.arc(center.x, center.y, radius, 0, tau)
  @fill(color)
}

// It goes once round from the top. Where it starts shows in how its edge is smoothed.
pub fn Pen.ring(self, center: Point, radius: F64, color: Str, width: F64) {
  @context.begin_path()
  @context.arc(center.x, center.y, radius, -0.25 * tau, 0.75 * tau)
  @stroke(color, width)
}

pub fn Pen.glow(self, center: Point, radius: F64, color: Str, strength: F64) {
  light = @context.create_radial_gradient(center.x, center.y, 0, center.x, center.y, radius)
  light.add_color_stop(0, colors.faded(color, strength))
  light.add_color_stop(1, colors.faded(color, 0.0))
  @context.fill_style = light
  @context.fill_rect(center.x - radius, center.y - radius, 2.0 * radius, 2.0 * radius)
}

pub fn Pen.text(self, words: Str, center: Point, size: F64, color: Str, weight: Int = 700) {
  @set_font(size, weight)
  @context.fill_style = color
  @context.fill_text(words, center.x, center.y + size * 0.06)
}

// A junction's letter on a disc, which is light if that junction is selected.
pub fn Pen.badge(self, letter: Str, center: Point, radius: F64, is_selected: Bool) {
  @disc(center, radius, if is_selected { colors.ink } else { colors.night })
  @text(letter, center, 15.0, if is_selected { colors.night } else { colors.ink })
}

// Dark words on a colored pill.
pub fn Pen.tag(self, words: Str, center: Point, size: F64, color: Str) {
  (width, height) = @measure_tag(words, size)
  @box(center.moved(-width / 2.0, -height / 2.0), width, height, color, radius: height / 2.0)
  @text(words, center, size, colors.night)
}

pub fn Pen.measure_tag(self, words: Str, size: F64) -> (F64, F64) {
  @set_font(size, 700)
  (@context.measure_text(words).width + size, size * 1.5)
}

fn Pen.set_font(self, size: F64, weight: Int) {
  @context.font = "{weight} {size}px system-ui, sans-serif"
}

fn Pen.follow(self, points: [Point]) {
  @context.begin_path()
  for point in points { @context.line_to(point.x, point.y) }
}

fn Pen.fill(self, color: Str) {
  @context.fill_style = color
  @context.fill()
}

fn Pen.stroke(self, color: Str, width: F64) {
  @context.stroke_style = color
  @context.line_width = width
  @context.stroke()
}

import browser
import ../draw/pen { Pen, for_canvas }

// Keeps track of a canvas and its size, so that a task can paint it again when that changes, or
// when the browser has wiped it by resetting its graphics.
pub helper surface() {
  var canvas: HTMLCanvasElement? = none
  pub var width = 0.0
  pub var height = 0.0
  var pixel_ratio = 1.0
  var resets = 0
  pub live version = (@width, @height, @pixel_ratio, @resets)

  fn measure(element: HTMLCanvasElement) {
    box = element.get_bounding_client_rect()
    (@width, @height, @pixel_ratio) = (box.width, box.height, window.device_pixel_ratio)
  }

  pub fn attach(element: HTMLCanvasElement) {
    @canvas = element
    measure(element)
    ResizeObserver(_ => measure(element)).observe(element)
    window.on_resize(_ => measure(element))
    element.on_contextrestored(_ => @resets += 1)
  }

  pub fn fresh_pen(units_across: F64) -> Pen? { for_canvas(try @canvas, units_across) }
}

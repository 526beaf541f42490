import browser
import ../draw/pen { Pen, for_canvas }

// Keeps track of a canvas and its size, so that a task can paint it again when that changes.
pub helper surface() {
  var canvas: HTMLCanvasElement? = none
  pub var width = 0.0
  pub var height = 0.0
  var pixel_ratio = 1.0
  pub live size = (@width, @height, @pixel_ratio)

  fn measure(element: HTMLCanvasElement) {
    box = element.get_bounding_client_rect()
    (@width, @height, @pixel_ratio) = (box.width, box.height, window.device_pixel_ratio)
  }

  pub fn attach(element: HTMLCanvasElement) {
    @canvas = element
    measure(element)
    ResizeObserver(_ => measure(element)).observe(element)
    window.on_resize(_ => measure(element))
  }

  pub fn fresh_pen(units_across: F64) -> Pen? { for_canvas(try @canvas, units_across) }
}

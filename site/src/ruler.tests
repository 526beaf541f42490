// Where the tests expect things to be in the diagram. This is their own account, and mustn't use
// `Chart`, or a slip there would move what's drawn and where they look together.
import test_tabs { BrowserTab, css }

// The room round the grid, in pixels. The junctions' letters are on the left, and the times and
// beats are underneath.
const left_margin = 56.0
const right_margin = 14.0
const top_margin = 30.0
const bottom_margin = 48.0

// The times that a trip's diagram runs between, and how many blocks the courier rides.
pub data Axes { first_time: F64, last_time: F64, blocks: F64 }

// The page opens on Rosa's trip. D's strip is one block up, and A's is two.
pub const rosas_axes = Axes { first_time: 1.0, last_time: 11.0, blocks: 3.0 }

// Measures from the top left of the canvas, at the size that it had when the ruler was made.
pub data Ruler { axes: Axes, width: F64, height: F64 }

pub fn Ruler.new(tab: BrowserTab, axes: Axes) -> Ruler {
  box = tab.bounding_box(css("#diagram"))
  Ruler { axes, width: box.width, height: box.height }
}

pub fn Ruler.beat_width(self) -> F64 {
  (@width - left_margin - right_margin) / (@axes.last_time - @axes.first_time)
}

pub fn Ruler.x(self, time: F64) -> F64 { left_margin + (time - @axes.first_time) * @beat_width() }

// `distance` is in blocks from the first shop.
pub fn Ruler.y(self, distance: F64) -> F64 {
  top_margin + (@height - top_margin - bottom_margin) * (@axes.blocks - distance) / @axes.blocks
}

pub fn Ruler.place(self, time: F64, distance: F64) -> (F64, F64) { (@x(time), @y(distance)) }

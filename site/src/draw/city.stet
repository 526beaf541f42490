// The map's scenery: streets, rooftops, parks and shops. It's painted once for each puzzle.
import random { Rng }
import ../names
import ../rules/town { District, Spot }
import ./colors
import ./pen { Pen }
import ./plan { road_width, side }
import ./point { Point }

const asphalt = "#101624"
const pavement = "#263049"
const roofs: List<Text> = ["#34405f", "#3b3f63", "#2f4660", "#453f5e", "#303955"]
const leaves: List<Text> = ["#275a4e", "#2e6654", "#235047"]
const lot_size = 36.0

data Lot { corner: Point, width: F64, height: F64 }

fn Lot.inset(self, gap: F64) -> Lot {
  Lot { corner: @corner.moved(gap, gap), width: @width - 2.0 * gap, height: @height - 2.0 * gap }
}

fn Lot.paint(self, pen: Pen, color: Str, radius: F64) {
  pen.box(@corner, @width, @height, color, radius: radius)
}

fn Lot.random_point(self, edit rng: Rng) -> Point {
  @corner.moved(rng.float() * @width, rng.float() * @height)
}

pub fn draw(pen: Pen, district: District, seed: Int) {
  var rng = random.new(seed)
  pen.box(Point(0.0, 0.0), side, side, asphalt)
  for row in 0..=district.rows {
    for column in 0..=district.columns { draw_block(pen, block(district, column, row), edit rng) }
  }

  for center in plan.junction_points(district) { draw_crosswalks(pen, center) }
  for index, spot in district.shops() {
    draw_shop(pen, plan.point_of(district, spot), names.shops[index].sign)
  }
}

// The block to the north-west of a junction. The outer ones run off the edge of the map.
fn block(district: District, column: Int, row: Int) -> Lot {
  var from = plan.point_of(district, Spot { column: column - 1, row: row - 1 })
  var to = plan.point_of(district, Spot { column, row })
  if column == 0 { from.x = -road_width }
  if row == 0 { from.y = -road_width }
  if column == district.columns { to.x = side + road_width }
  if row == district.rows { to.y = side + road_width }
  Lot { corner: from, width: to.x - from.x, height: to.y - from.y }.inset(road_width / 2.0)
}

fn draw_block(pen: Pen, lot: Lot, edit rng: Rng) {
  lot.paint(pen, pavement, 9.0)
  if rng.chance(0.12) { return draw_park(pen, lot.inset(4.0), edit rng) }
  lot.inset(4.0).paint(pen, "#1a2236", 6.0)
  draw_buildings(pen, lot.inset(5.0), edit rng)
}

fn draw_park(pen: Pen, lot: Lot, edit rng: Rng) {
  lot.paint(pen, "#193a37", 6.0)
  for _ in 0..(lot.width * lot.height / 520.0).to_int_clamped(3, 60) {
    (tree, radius) = (lot.inset(12.0).random_point(edit rng), 5.0 + 5.0 * rng.float())
    pen.disc(tree.moved(1.5, 2.0), radius, "#112a2a")
    pen.disc(tree, radius, leaves[rng.below(leaves.size)])
  }
}

// Splits the lot across its longer side until each part suits one building.
fn draw_buildings(pen: Pen, lot: Lot, edit rng: Rng) {
  if max(lot.width, lot.height) < lot_size * (1.2 + rng.float()) {
    return draw_roof(pen, lot.inset(1.8), edit rng)
  }

  share = 0.4 + 0.2 * rng.float()
  (right, down) = if lot.width > lot.height {
    (lot.width * share, 0.0)
  } else {
    (0.0, lot.height * share)
  }

  first = if right > 0.0 { Lot { ..lot, width: right } } else { Lot { ..lot, height: down } }
  second = Lot {
    corner: lot.corner.moved(right, down),
    width: lot.width - right,
    height: lot.height - down,
  }

  draw_buildings(pen, first, edit rng)
  draw_buildings(pen, second, edit rng)
}

// A building is seen a little from the south, so a row of windows shows under its roof.
fn draw_roof(pen: Pen, lot: Lot, edit rng: Rng) {
  lot.paint(pen, "#222a44", 2.5)
  roof = Lot { ..lot, height: lot.height - 8.0 }
  roof.paint(pen, roofs[rng.below(roofs.size)], 2.5)
  roof.inset(2.5).paint(pen, "#00000018", 1.5)
  if roof.height > 18.0 and rng.chance(0.5) {
    pen.box(roof.inset(7.0).random_point(edit rng).moved(-3.0, -2.5), 6.0, 5.0, "#ffffff1c")
  }

  for pane in 0..((lot.width - 3.0) / 6.0).floor().to_int_clamped(0, 20) {
    light = if rng.chance(0.35) { "#e0b866b0" } else { "#161c30" }
    pen.box(lot.corner.moved(3.0 + 6.0 * F64(pane), lot.height - 6.0), 3.0, 3.5, light)
  }
}

fn draw_crosswalks(pen: Pen, center: Point) {
  for away in [-34.0, 24.0] {
    for across in [-16.0, -9.0, -2.0, 5.0, 12.0] {
      pen.box(center.moved(away, across), 10.0, 4.0, colors.line)
      pen.box(center.moved(across, away), 4.0, 10.0, colors.line)
    }
  }
}

fn draw_shop(pen: Pen, center: Point, sign: Str) {
  pen.glow(center, 46.0, colors.amber, 0.16)
  pen.disc(center, plan.shop_radius, colors.raised)
  pen.text(sign, center, 21.0, colors.ink, weight: 400)
}

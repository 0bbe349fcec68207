// Draws the ground, which never changes. Its randomness is seeded, so it survives a resize.
import browser
import math { tau }
import random { Rng }
import ../geometry { Point, point, toward }
import ../yard { height, margin, width }
import ./pen { Pen, disc, line, placed, shadow_color, slab, spare_pen, stroke, trace_line }

const lawn_tile = 400
const stone_rows = 5
const brick_depth = 15.0

pub fn paint_scenery(pen: Pen) {
  var rng = random.new(11)
  paint_lawn(pen, edit rng)
  inset = margin - brick_depth
  size = point(width - 2.0 * inset, height - 2.0 * inset)
  slab(pen, point(inset + 3.0, inset + 4.0), size, 5.0, shadow_color)
  slab(pen, point(inset, inset), size, 5.0, "#c4b08c")
  for row in 0..stone_rows { paint_stone_row(pen, row, edit rng) }

  corners = [
    point(inset, inset),
    point(width - inset, inset),
    point(width - inset, height - inset),
    point(inset, height - inset),
  ]
  for side, corner in corners {
    length = if side % 2 == 0 { size.x } else { size.y }
    placed(pen, corner, tau * F64(side) / 4.0, () => paint_bricks(pen, length, edit rng))
  }

  placed(pen, point(190.0, 572.0), -0.12, () => paint_hopscotch(pen))
  placed(pen, point(640.0, 118.0), 0.2, () => paint_chalk_sun(pen))
}

// The lawn reaches far past the yard, to fill a canvas of any shape.
fn paint_lawn(pen: Pen, edit rng: Rng) {
  side = F64(lawn_tile)
  tile = spare_pen(lawn_tile, lawn_tile)
  slab(tile, point(0.0, 0.0), point(side, side), 0.0, "#6f9f45")
  for _ in 0..2600 {
    root = scattered(point(side, side), edit rng)
    blade = toward(4.2 + rng.float()) * 4.0
    line(
      tile,
      root - blade,
      root + blade,
      1.6,
      "hsl({rng.between(76, 104)} 42% {rng.between(36, 54)}%)",
    )
  }

  pen.fill_style = pen.create_pattern(tile.canvas, "repeat") else panic("the tile isn't empty")
  pen.fill_rect(-10.0 * width, -10.0 * width, 21.0 * width, 21.0 * width)
}

fn paint_stone_row(pen: Pen, row: Int, edit rng: Rng) {
  depth = (height - 2.0 * margin) / F64(stone_rows)
  var left = margin
  while left < width - margin {
    room = width - margin - left
    length = if room < 270.0 { room } else { F64(rng.between(110, 200)) }
    corner = point(left + 2.0, margin + F64(row) * depth + 2.0)
    paint_stone(pen, corner, point(length - 4.0, depth - 4.0), edit rng)
    left += length
  }
}

fn paint_stone(pen: Pen, corner: Point, size: Point, edit rng: Rng) {
  bevel = point(1.5, 1.5)
  color = "hsl({rng.between(35, 41)} {rng.between(42, 56)}% {rng.between(83, 87)}%)"
  slab(pen, corner, size, 6.0, "#fbf3e2")
  slab(pen, corner + bevel, size - bevel, 6.0, color)
  for _ in 0..90 {
    fleck = if rng.chance(0.6) { "rgb(130 100 60 / 0.13)" } else { "rgb(255 255 255 / 0.4)" }
    disc(pen, corner + scattered(size, edit rng), 0.5 + rng.float(), fleck)
  }
}

fn paint_bricks(pen: Pen, length: F64, edit rng: Rng) {
  count = (length / 38.0).to_int_clamped()
  pitch = length / F64(count)
  for brick in 0..count {
    color = "hsl({rng.between(12, 22)} 48% {rng.between(50, 60)}%)"
    slab(pen, point(F64(brick) * pitch + 1.0, 0.0), point(pitch - 2.0, brick_depth), 2.5, color)
  }
}

fn paint_hopscotch(pen: Pen) {
  pen.begin_path()
  for hop, squares in [1, 1, 2, 1, 2, 1] {
    for square in 0..squares {
      pen.rect(F64(hop) * 46.0, (F64(square) - F64(squares) / 2.0) * 46.0 + F64(hop % 3), 46, 46)
    }
  }

  chalk(pen, "rgb(226 110 150 / 0.3)")
}

fn paint_chalk_sun(pen: Pen) {
  pen.begin_path()
  pen.arc(0, 2, 14, 0.5, 2.6)
  for x in [-8.0, 8.0] { trace_line(pen, point(x, -9.0), point(x, -4.0)) }
  pen.move_to(27, 0)
  pen.arc(0, 0, 27, 0, tau)
  for ray in 0..11 {
    outward = toward(tau * F64(ray) / 11.0)
    trace_line(pen, outward * 35.0, outward * (47.0 + F64(ray % 3) * 4.0))
  }

  chalk(pen, "rgb(240 160 30 / 0.33)")
}

// Two strokes, one of them broken, look like chalk on rough stone.
fn chalk(pen: Pen, color: Str) {
  stroke(pen, 2.5, color)
  pen.set_line_dash([5, 2, 1, 3, 9, 1])
  stroke(pen, 4.0, color, cap: :butt)
}

fn scattered(size: Point, edit rng: Rng) -> Point { point(rng.float(), rng.float()).times(size) }

// The record that the spray leaves on the patio, which the sun slowly wipes away.
import math { tau }
import random { Rng }
import ./geometry { Point, point, toward }
import ./yard

const cell_size = 2.0
pub const columns: Int = ((yard.width - 2.0 * yard.margin) / cell_size).to_int_clamped()
pub const rows: Int = ((yard.height - 2.0 * yard.margin) / cell_size).to_int_clamped()

// Each cell loses one level of dampness in this many ticks, so a puddle lasts half a minute.
const ticks_per_level = 7
const puddle_level = 245
const splash_level = 105.0

// The dampness of each cell, row by row.
pub type Wetness { pub readonly cells: List<u8>, next_row: Int = 0, rng: Rng }

pub fn Wetness.new() -> Wetness {
  Wetness { cells: List.filled(columns * rows, u8(0)), rng: random.new(2) }
}

// A drop that lands in a puddle skids toward its edge, which is how puddles spread.
pub fn Wetness.splash(edit self, landing: Point) {
  skid = toward(tau * @rng.float()) * 4.0
  var spot = landing
  for _ in 0..@rng.below(9) {
    if @level_at(spot) < puddle_level { break }
    spot += skid
  }

  @dab(spot, 3.5 + 6.5 * @rng.float().powi(2))
}

// A mark is dampest in the middle, so it shrinks as it dries.
pub fn Wetness.dab(edit self, spot: Point, radius: F64) {
  center = in_cells(spot)
  reach = radius / cell_size
  (top, bottom) = span(center.y, reach, rows)
  (left, right) = span(center.x, reach, columns)
  for row in top..bottom {
    for column in left..right {
      offset = point(F64(column) + 0.5, F64(row) + 0.5) - center
      added = splash_level * max(1.0 - offset.length_squared() / (reach * reach), 0.0)
      edit cell = @cells[row * columns + column]
      cell = u8((F64(cell) + added).to_int_clamped(0, 255))
    }
  }
}

// The rows take turns, so that no one frame has all the work.
pub fn Wetness.dry(edit self) {
  for row in @next_row..rows by ticks_per_level {
    for at in row * columns..(row + 1) * columns {
      if @cells[at] > 0 { @cells[at] -= 1 }
    }
  }

  @next_row = (@next_row + 1) % ticks_per_level
}

// The lawn soaks up whatever lands on it, so it's always at zero.
pub fn Wetness.level_at(self, spot: Point) -> u8 {
  cell = in_cells(spot)
  column = cell.x.floor().to_int(0, columns - 1) else return 0
  row = cell.y.floor().to_int(0, rows - 1) else return 0
  @cells[row * columns + column]
}

fn in_cells(spot: Point) -> Point { (spot - point(yard.margin, yard.margin)) / cell_size }

fn span(middle: F64, reach: F64, limit: Int) -> (Int, Int) {
  ((middle - reach).to_int_clamped(0, limit), (middle + reach + 1.0).to_int_clamped(0, limit))
}

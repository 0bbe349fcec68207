// Draws the water in the air and on the ground.
import browser
import ../camera { lift }
import ../geometry { Point }
import ../spray { Drop }
import ../wetness { Wetness, columns, rows }
import ../yard { margin }
import ./pen { Pen, shadow_slant, spare_pen, stroke, trace_line }

// A drop is drawn as the streak that it would leave in a photograph with this exposure.
const exposure = 0.016

pub fn paint_spray(pen: Pen, drops: [Drop], up: Point) {
  pen.fill_style = "rgb(50 60 80 / 0.13)"
  for drop in drops {
    shadow = drop.position + shadow_slant * (0.5 * drop.height)
    pen.fill_rect(shadow.x, shadow.y, 3, 3)
  }

  // Short batches let the color build up where the drops are thick, which one path wouldn't.
  for batch in drops.chunks(12) {
    trace_streaks(pen, batch, up)
    stroke(pen, 5.0, "rgb(40 150 225 / 0.6)")
  }

  for batch in drops.chunks(12) {
    trace_streaks(pen, batch, up)
    stroke(pen, 1.8, "rgb(240 252 255 / 0.9)", cap: :butt)
  }
}

fn trace_streaks(pen: Pen, drops: [Drop], up: Point) {
  pen.begin_path()
  for drop in drops {
    tail = drop.position + up * (lift * drop.height)
    trace_line(pen, tail, tail + (drop.velocity + up * (lift * drop.climb)) * exposure)
  }
}

// Stone turns dark as soon as it's damp, and then darkens slowly toward the blue of a puddle.
const stain_colors: List<[u8; 4]> = List.filled_by(256, level => stain_color(level))

fn stain_color(level: Int) -> [u8; 4] {
  pooled = max(level - 150, 0)
  [
    u8(78 - pooled / 2),
    u8(96 + pooled / 6),
    u8(112 + pooled / 2),
    u8(min(level * 4, 62 + level / 4)),
  ]
}

// A picture of the wet patio, with a pixel for each cell.
pub type Stains { sheet: Pen, pixels: ImageData }

pub fn Stains.new() -> Stains {
  Stains { sheet: spare_pen(columns, rows), pixels: ImageData(columns, rows) }
}

pub fn Stains.paint(self, pen: Pen, wetness: Wetness) {
  @pixels.data.update((edit bytes) => color_cells(edit bytes, wetness.cells))
  @sheet.put_image_data(@pixels, 0, 0)
  pen.draw_image(
    @sheet.canvas,
    margin,
    margin,
    yard.width - 2.0 * margin,
    yard.height - 2.0 * margin,
  )
}

fn color_cells(edit bytes: [u8], cells: [u8]) {
  for at, level in cells {
    // Most of the patio is dry, and was dry in the last frame too.
    if level == 0 and bytes[4 * at + 3] == 0 { continue }
    for channel, value in stain_colors[level] { bytes[4 * at + channel] = value }
  }
}

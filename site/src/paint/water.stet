// Draws the water in the air.
import browser
import ../geometry { Point }
import ../spray { Drop }
import ./pen { Pen, shadow_slant, stroke, trace_line }

// How far up the screen a thing is drawn, for each unit of its height.
pub const lift = 0.42

// A drop is drawn as the streak that it would leave in a photograph with this exposure.
const exposure = 0.016

pub fn paint_spray(pen: Pen, drops: [Drop], up: Point) {
  pen.fill_style = "rgb(50 60 80 / 0.13)"
  for drop in drops {
    shadow = drop.position + shadow_slant * (0.5 * drop.height)
    pen.fill_rect(shadow.x, shadow.y, 3, 3)
  }

  // Short batches let the color build up where the drops are thick, which one path wouldn't.
  for batch in drops.chunks(12) {
    trace_streaks(pen, batch, up)
    stroke(pen, 5.0, "rgb(40 150 225 / 0.6)")
  }

  for batch in drops.chunks(12) {
    trace_streaks(pen, batch, up)
    stroke(pen, 1.8, "rgb(240 252 255 / 0.9)", cap: :butt)
  }
}

fn trace_streaks(pen: Pen, drops: [Drop], up: Point) {
  pen.begin_path()
  for drop in drops {
    tail = drop.position + up * (lift * drop.height)
    trace_line(pen, tail, tail + (drop.velocity + up * (lift * drop.climb)) * exposure)
  }
}

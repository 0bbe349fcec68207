// Draws the cat from above, facing right.
import browser
import ../cat { Cat }
import ../geometry { point, toward }
import ./pen { Pen, disc, line, oval, placed, shadow_color, shadow_slant, stroke }

const coat = "#e2923a"
const stripe = "#b5651f"
const bib = "#fff4e2"
const ink = "#4a2a12"

pub fn paint_cat(pen: Pen, cat: Cat) {
  shadow = cat.position + shadow_slant * 14.0
  if cat.is_running() {
    oval(pen, shadow, 44.0, 17.0, shadow_color, angle: cat.heading)
    placed(
      pen,
      cat.position,
      cat.heading,
      () => paint_running(pen, (0.5 * F64(cat.ticks_run)).sin()),
    )
  } else {
    disc(pen, shadow, 37.0, shadow_color)
    placed(pen, cat.position, 0.0, () => paint_curled(pen))
  }
}

fn paint_curled(pen: Pen) {
  disc(pen, point(0.0, 0.0), 34.0, coat)
  for i in 0..7 {
    outward = toward(2.5 + 0.48 * F64(i))
    line(pen, outward * (17.0 + 4.0 * F64(i % 2)), outward * 31.5, 4.5, stripe)
  }

  pen.begin_path()
  pen.arc(0, 2, 34, 1.1, 2.9)
  stroke(pen, 13.0, stripe)
  stroke(pen, 10.0, coat)
  disc(pen, point(0.0, 2.0) + toward(1.1) * 34.0, 5.5, bib)
  placed(pen, point(17.0, 9.0), 0.9, () => paint_head(pen, false))
}

fn paint_running(pen: Pen, stride: F64) {
  for side in [-1.0, 1.0] {
    for hip in [-20.0, 18.0] {
      paw = point(hip * (1.2 + 0.7 * stride * side), 18.0 * side)
      line(pen, point(hip, 8.0 * side), paw, 8.0, coat)
      disc(pen, paw, 4.5, bib)
    }
  }

  line(pen, point(-28.0, 0.0), point(-66.0, 9.0 * stride), 11.0, stripe)
  oval(pen, point(0.0, 0.0), 35.0, 15.0, coat)
  for x in [-20.0, -10.0, 0.0, 10.0] { line(pen, point(x, -9.0), point(x, 9.0), 4.0, stripe) }
  placed(pen, point(36.0, 0.0), 0.0, () => paint_head(pen, true))
}

fn paint_head(pen: Pen, is_awake: Bool) {
  for side in [-1.0, 1.0] {
    pen.begin_path()
    for (x, y) in [(-13.0, 3.0), (-23.0, 16.0), (-3.0, 18.0)] { pen.line_to(x, y * side) }
    pen.fill_style = stripe
    pen.fill()
  }

  oval(pen, point(0.0, 0.0), 16.5, 19.5, stripe)
  oval(pen, point(0.0, 0.0), 15.0, 18.0, coat)
  oval(pen, point(8.5, 0.0), 6.0, 8.0, bib)
  disc(pen, point(6.0, 0.0), 2.2, "#d9667a")
  for y in [-7.5, 7.5] {
    if is_awake {
      disc(pen, point(-1.0, y), 4.5, "white")
      disc(pen, point(0.0, y), 2.0, ink)
    } else {
      pen.begin_path()
      pen.arc(-3, y, 4, -1, 1)
      stroke(pen, 1.6, ink)
    }
  }
}

// Draws whatever is on the hose.
import browser
import math
import ../garden { Garden }
import ../geometry { Point, angle_of, point }
import ./pen { Pen, line, placed, shadow_color, slab, stroke }

const skin = "#e9ae83"
const dark_skin = "#a96a45"

pub fn paint_props(pen: Pen, garden: Garden) {
  hose = garden.hose
  for hand in garden.meddling.hands {
    placed(
      pen,
      hose.joints[hand.place],
      angle_of(hose.direction(hand.place)),
      () => if hand.is_thumbing { paint_thumb(pen) } else { paint_fist(pen) },
    )
  }
}

// A ring round the place that a press would act on.
pub fn paint_marker(pen: Pen, spot: Point) {
  pen.begin_path()
  pen.arc(spot.x, spot.y, 19, 0, math.tau)
  stroke(pen, 6.0, "rgb(20 50 40 / 0.6)")
  stroke(pen, 3.0, "white")
}

fn paint_fist(pen: Pen) {
  slab(pen, point(-17.0, -12.0), point(42.0, 54.0), 14.0, shadow_color)
  slab(pen, point(-21.0, 3.0), point(42.0, 34.0), 14.0, dark_skin)
  slab(pen, point(-19.5, 4.5), point(39.0, 31.0), 13.0, skin)
  slab(pen, point(-16.0, 33.0), point(32.0, 12.0), 4.0, "#3d7fc4")
  for x in [-14.0, -4.7, 4.7, 14.0] {
    paint_finger(pen, point(x, 10.0), point(x, 0.2 * x.abs() - 12.0), 8.5)
  }
}

fn paint_thumb(pen: Pen) {
  placed(pen, point(-32.0, 0.0), 0.0, () => paint_fist(pen))
  paint_finger(pen, point(-16.0, 22.0), point(3.0, 0.0), 13.0)
  line(pen, point(1.0, 2.0), point(3.5, -0.5), 7.5, "#fbdcc8")
}

fn paint_finger(pen: Pen, from: Point, to: Point, width: F64) {
  line(pen, from, to, width + 2.5, dark_skin)
  line(pen, from, to, width, skin)
}

// Draws whatever is on the hose.
import browser
import math
import ../geometry { Point, angle_of, point }
import ../hose { Hose }
import ../meddling { Foot, Hand }
import ../outlines { ball, heel, sandal_rim, toe_cap }
import ../plumbing { Place }
import ../things { Thing }
import ./pen {
  Pen, fill_circle, fill_line, fill_oval, line, placed, shadow_color, shadow_slant, slab, stroke,
}
import ./rubber

const skin = "#e9ae83"
const dark_skin = "#a96a45"

// How far each kind of ring reaches from its place, with its outline.
pub const cursor_ring_reach = 22.0
pub const undo_ring_reach = 35.5

pub fn paint_things(pen: Pen, hose: Hose, pile: [Thing]) {
  for thing in pile {
    match thing {
      :blister(blister) => rubber.paint_blister(pen, hose, blister)
      :wall(place, wall) => rubber.paint_wall_at(pen, hose, place, wall)
      :spigot(opening) => rubber.paint_spigot(pen, opening)
      :tie(place) => paint_tie(pen, hose, place)
      :sandal(foot) => paint_foot(pen, hose.joints[foot.place], foot)
    }
  }
}

pub fn paint_hands(pen: Pen, hose: Hose, hands: [Hand]) {
  for hand in hands {
    placed(
      pen,
      hose.joints[hand.place],
      angle_of(hose.direction(hand.place)),
      () => if hand.is_thumbing { paint_thumb(pen) } else { paint_fist(pen) },
    )
  }
}

// A white ring round the place that the mouse or the keyboard would act on.
pub fn paint_cursor_ring(pen: Pen, spot: Point) {
  pen.begin_path()
  pen.arc(spot.x, spot.y, cursor_ring_reach - 3.0, 0, math.tau)
  stroke(pen, 6.0, "rgb(20 50 40 / 0.6)")
  stroke(pen, 3.0, "white")
}

// A purple ring round a place that Undo has changed. It's wide enough to go round the white one.
pub fn paint_undo_ring(pen: Pen, spot: Point) {
  pen.begin_path()
  pen.arc(spot.x, spot.y, undo_ring_reach - 5.5, 0, math.tau)
  stroke(pen, 11.0, "white")
  stroke(pen, 7.0, "#8a1fd6")
}

// A band with a knot in the middle.
fn paint_tie(pen: Pen, hose: Hose, place: Place) {
  band = outlines.band(hose, place)
  knot = outlines.knot_of(band)
  fill_line(pen, band, "#3d2470")
  fill_line(pen, band.grown(-1.25), "#a683f0")
  fill_circle(pen, knot, "#3d2470")
  fill_circle(pen, knot.grown(-1.4), "#d5c3fa")
}

// A foot is further from its shadow while it's still coming down.
fn paint_foot(pen: Pen, spot: Point, foot: Foot) {
  height = F64(100 - foot.squash)
  placed(
    pen,
    spot + shadow_slant * (14.0 + height),
    foot.angle,
    () => paint_sole(pen, sandal_rim - 1.5, shadow_color),
  )
  placed(pen, spot, foot.angle, () => {
    scale = outlines.foot_scale(foot)
    pen.scale(scale, scale)
    paint_sandaled_foot(pen)
  })
}

fn paint_sandaled_foot(pen: Pen) {
  paint_sole(pen, sandal_rim, "#17628a")
  fill_oval(pen, toe_cap, "#17628a")
  paint_sole(pen, sandal_rim - 2.0, "#37b0d8")
  fill_oval(pen, toe_cap.grown(-2.0), "#37b0d8")
  for (x, y, width) in [
    (-10.0, -43.0, 10.0), (-0.5, -45.0, 6.5), (6.0, -42.0, 6.0), (11.5, -38.0, 5.5),
    (16.0, -32.0, 5.0),
  ] {
    paint_finger(pen, point(0.8 * x, -22.0), point(x, y), width)
  }

  paint_sole(pen, 0.0, skin)
  pen.begin_path()
  pen.move_to(-19, 4)
  pen.quadratic_curve_to(-15, -16, -4, -30)
  pen.quadratic_curve_to(14, -16, 19, 4)
  stroke(pen, 6.0, "#ffd23e")
}

fn paint_sole(pen: Pen, rim: F64, color: Str) {
  fill_oval(pen, ball.grown(rim), color)
  fill_line(pen, heel.grown(rim), color)
}

fn paint_fist(pen: Pen) {
  slab(pen, point(-17.0, -12.0), point(42.0, 54.0), 14.0, shadow_color)
  slab(pen, point(-21.0, 3.0), point(42.0, 34.0), 14.0, dark_skin)
  slab(pen, point(-19.5, 4.5), point(39.0, 31.0), 13.0, skin)
  slab(pen, point(-16.0, 33.0), point(32.0, 12.0), 4.0, "#3d7fc4")
  for x in [-14.0, -4.7, 4.7, 14.0] {
    paint_finger(pen, point(x, 10.0), point(x, 0.2 * x.abs() - 12.0), 8.5)
  }
}

fn paint_thumb(pen: Pen) {
  placed(pen, point(-32.0, 0.0), 0.0, () => paint_fist(pen))
  paint_finger(pen, point(-16.0, 22.0), point(3.0, 0.0), 13.0)
  line(pen, point(1.0, 2.0), point(3.5, -0.5), 7.5, "#fbdcc8")
}

fn paint_finger(pen: Pen, from: Point, to: Point, width: F64) {
  line(pen, from, to, width + 2.5, dark_skin)
  line(pen, from, to, width, skin)
}

// Draws the hose and its brass. It swells and changes color with the pressure inside.
import browser
import math { tau }
import ../blister { Blister }
import ../geometry { Oval, Point, Slab, angle_of, point }
import ../hose { Hose }
import ../outlines { flange, nozzle_collar, nozzle_tip, patch, pinhole, pipe, spoke_width, tape }
import ../plumbing { Place, Plumbing, nozzle, section_count }
import ../section { Pascals, Percent, Wall, mains_pressure }
import ../yard { pipe_end, pipe_start }
import ./pen {
  Pen, disc, fill_circle, fill_line, fill_oval, fill_slab, line, oval, placed, shadow_color,
  shadow_slant, stroke,
}

const brass = "#dcae45"
const dark_brass = "#96701f"
const bright_brass = "#fbe7a6"

// An empty hose is gray. With more pressure it goes through green and yellow to red.
pub fn pressure_hue(pressure: Pascals) -> Int {
  (165.0 - 160.0 * fullness(pressure).pow(1.3)).round().to_int_clamped()
}

pub fn pressure_saturation(pressure: Pascals) -> Int {
  min(8 + pressure / 500, 54 + pressure / 16_000)
}

fn fullness(pressure: Pascals) -> F64 { F64(pressure) / F64(mains_pressure) }

fn rubber_color(pressure: Pascals, lightness: Int) -> Text {
  "hsl({pressure_hue(pressure)} {pressure_saturation(pressure)}% {lightness}%)"
}

pub fn paint_hose(pen: Pen, hose: Hose, plumbing: Plumbing) {
  placed(pen, shadow_slant * 11.0, 0.0, () => {
    pen.begin_path()
    for joint in hose.joints { pen.line_to(joint.x, joint.y) }
    stroke(pen, 13.0, shadow_color)
  })

  // Each section is finished before the next, so that a loop crosses over itself.
  for place in 0..section_count { paint_section(pen, hose, plumbing, place) }
}

pub fn paint_wall_at(pen: Pen, hose: Hose, place: Place, wall: Wall) {
  placed(pen, hose.joints[place], angle_of(hose.direction(place)), () => paint_wall(pen, wall))
}

// The rubber pales as it stretches.
pub fn paint_blister(pen: Pen, hose: Hose, blister: Blister) {
  (spot, angle) = (hose.joints[blister.place], angle_of(hose.direction(blister.place)))
  bulge = Oval { ..outlines.bulge(blister), center: spot }
  (long, wide) = (bulge.radii.x, bulge.radii.y)
  disc(pen, spot, wide + 8.0, "rgb(255 214 0 / 0.6)")
  fill_oval(pen, bulge.grown(outlines.blister_rim), "#6e1020", angle: angle)
  fill_oval(pen, bulge, "hsl(340 95% {52 + blister.percent() / 5}%)", angle: angle)
  shine = spot - shadow_slant * outlines.blister_radius(blister)
  oval(pen, shine, 0.3 * long, 0.17 * wide, "#fff0f4", angle: -0.65)
}

fn paint_wall(pen: Pen, wall: Wall) {
  match wall {
    :sound => {}
    :holed => {
      fill_circle(pen, pinhole, "#d9f3ff")
      fill_circle(pen, pinhole.grown(-2.0), "#10303c")
    }
    :taped => {
      fill_slab(pen, tape, "#565e66")
      fill_slab(pen, tape.inside(1.0, rounding: 2.0), "#c3cad1")
      for x in [-4.0, 1.0] {
        line(pen, point(x, -8.0), point(x + 3.0, 8.0), 1.0, "#89929b")
      }
    }
    :split => paint_split(pen)
    :patched => paint_patch(pen)
    :nozzle => paint_nozzle(pen)
  }
}

// It's longer than a pinhole's strip of gray tape, and striped like a warning.
fn paint_patch(pen: Pen) {
  fill_slab(pen, patch, "#26282b")
  fill_slab(pen, patch.inside(1.5, rounding: 3.0), "#ffd23e")
  for x in [-6.5, 6.5] {
    line(pen, point(x - 3.0, -9.5), point(x + 3.0, 9.5), 4.0, "#26282b")
  }
}

// A dark gash, with pale lips of torn rubber.
fn paint_split(pen: Pen) {
  pen.begin_path()
  for corner in outlines.gash { pen.line_to(corner.x, corner.y) }
  pen.close_path()
  stroke(pen, outlines.lip_width, "#5c1410")
  stroke(pen, outlines.lip_width - 2.5, "#ffd9c4")
  pen.fill_style = "#10303c"
  pen.fill()
}

fn paint_section(pen: Pen, hose: Hose, plumbing: Plumbing, place: Place) {
  pressure = plumbing.pressures[place]
  width = 9.0 + 8.0 * fullness(pressure).sqrt()
  trace_section(pen, hose, place, point(0.0, 0.0))
  stroke(pen, width + 3.0, rubber_color(pressure, 22), cap: :butt)
  stroke(pen, width, rubber_color(pressure, 44))

  // The round end of this section has covered part of the last one's shine.
  for shiny in max(place - 1, 0)..=place {
    trace_section(pen, hose, shiny, shadow_slant * (-0.4 * width))
    stroke(pen, width * 0.2, rubber_color(pressure, 68))
  }
}

// A section curves from the middle of one link to the middle of the next.
fn trace_section(pen: Pen, hose: Hose, place: Place, offset: Point) {
  joint = hose.joints[place] + offset
  from = joint.mix(hose.joints[max(place - 1, 0)] + offset, 0.5)
  to = joint.mix(hose.joints[min(place + 1, nozzle)] + offset, 0.5)
  pen.begin_path()
  pen.move_to(from.x, from.y)
  pen.quadratic_curve_to(joint.x, joint.y, to.x, to.y)
}

fn paint_nozzle(pen: Pen) {
  fill_slab(pen, nozzle_tip, dark_brass)
  face = Slab {
    center: nozzle_tip.center - point(1.0, 0.0),
    size: nozzle_tip.size - point(2.0, 3.0),
    rounding: 2.0,
  }

  fill_slab(pen, face, brass)
  fill_slab(pen, nozzle_collar, dark_brass)
  fill_slab(pen, nozzle_collar.inside(1.5, rounding: 3.0), brass)
  for x in [-11.0, -6.5, -2.0] { line(pen, point(x, -6.5), point(x, 6.5), 1.5, bright_brass) }
}

pub fn paint_spigot(pen: Pen, opening: Percent) {
  line(
    pen,
    pipe_start + shadow_slant * 12.0,
    yard.hose_start + shadow_slant * 12.0,
    pipe.width - 1.0,
    shadow_color,
  )
  fill_circle(pen, flange, "#6f7778")
  fill_line(pen, pipe, dark_brass)
  fill_line(pen, pipe.grown(-2.0), brass)
  placed(pen, pipe_end, tau / 2.0, () => paint_nozzle(pen))

  angle = outlines.wheel_angle(opening)
  placed(
    pen,
    yard.spigot + shadow_slant * 22.0,
    angle,
    () => paint_wheel(pen, spoke_width - 1.0, shadow_color),
  )
  placed(pen, yard.spigot, angle, () => paint_wheel(pen, spoke_width, "#8c1d18"))
  placed(pen, yard.spigot, angle, () => paint_wheel(pen, spoke_width - 3.5, "#e5452f"))
  disc(pen, yard.spigot, 9.0, dark_brass)
  disc(pen, yard.spigot, 6.5, bright_brass)
}

fn paint_wheel(pen: Pen, thickness: F64, color: Str) {
  pen.begin_path()
  pen.arc(0, 0, outlines.spoke_length, 0, tau)
  for spoke in 0..outlines.spoke_count {
    tip = outlines.spoke_tip(spoke, 0.0)
    pen.move_to(0, 0)
    pen.line_to(tip.x, tip.y)
  }

  stroke(pen, thickness, color)
}

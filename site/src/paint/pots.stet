// Draws the flowerpots.
import browser
import math { tau }
import ../flowers { Flowers }
import ../geometry { Circle, Point, toward }
import ../yard
import ./pen { Pen, disc, oval, shadow_color, shadow_slant }

const petal_colors = ["#f0467a", "#ffc928", "#9a6bf0", "#ff7438"]

// Leaves and flowers that are this far round from each other fill a pot evenly.
const golden_angle = 2.39996

pub fn paint_pots(pen: Pen, flowers: Flowers) {
  for i, pot in yard.pots {
    bloom = flowers.bloom(i)
    disc(pen, pot.center + shadow_slant * 26.0, pot.radius, shadow_color)
    disc(pen, pot.center, pot.radius, "#9c4a28")
    disc(pen, pot.center, pot.radius - 1.5, "#dd8351")
    disc(pen, pot.center, pot.radius - 8.0, "hsl(28 32% {44.0 - 26.0 * bloom}%)")
    paint_plant(pen, pot, bloom, petal_colors[i])
  }
}

fn paint_plant(pen: Pen, pot: Circle, bloom: F64, petal_color: Str) {
  length = pot.radius * (0.28 + 0.2 * bloom)
  for leaf in 0..13 {
    angle = F64(leaf) * golden_angle
    center = pot.center + toward(angle) * (length * (1.6 - 0.05 * F64(leaf)))
    color = "hsl({52.0 + 70.0 * bloom} 42% {F64(46 + leaf) - 18.0 * bloom}%)"
    oval(pen, center, length, 3.0 + 6.0 * bloom, color, angle: angle)
  }

  for flower in 0..7 {
    offset = toward(F64(flower) * golden_angle) * (F64(flower).sqrt() * 0.62 * length)
    paint_flower(pen, pot.center + offset, 1.4 + 4.0 * bloom, petal_color)
  }
}

fn paint_flower(pen: Pen, center: Point, size: F64, petal_color: Str) {
  for petal in 0..5 {
    disc(pen, center + toward(tau * F64(petal) / 5.0) * size, 0.85 * size, petal_color)
  }

  disc(pen, center, 0.55 * size, "#fff6d8")
}

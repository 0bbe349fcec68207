// Points and shapes on the ground, seen from above, with y pointing down.
import vectors

pub type Point = vectors.Vec2<F64>

pub data Circle { center: Point, radius: F64 }
pub data Oval { center: Point, radii: Point }

// A rectangle with rounded corners.
pub data Slab { center: Point, size: Point, rounding: F64 }

// A thick line with round ends.
pub data Line { from: Point, to: Point, width: F64 }

pub const origin: Point = point(0.0, 0.0)

pub fn point(x: F64, y: F64) -> Point { vectors.vec2(x, y) }
pub fn toward(angle: F64) -> Point { point(angle.cos(), angle.sin()) }
pub fn angle_of(direction: Point) -> F64 { direction.y.atan2(direction.x) }
pub fn distance(a: Point, b: Point) -> F64 { (a - b).length() }

// How far a spot is from the nearest point between two ends.
pub fn distance_to_line(spot: Point, from: Point, to: Point) -> F64 {
  direction = (to - from).normalize_or_zero()
  along = (spot - from).dot(direction).clamp(0.0, distance(from, to))
  distance(spot, from + direction * along)
}

// The turn from one direction to another, in radians. It's positive if that's clockwise.
pub fn turn_between(from: Point, to: Point) -> F64 { from.cross(to).atan2(from.dot(to)) }

pub fn limited(vector: Point, limit: F64) -> Point {
  length = vector.length()
  if length > limit { vector * (limit / length) } else { vector }
}

pub fn Circle.contains(self, spot: Point) -> Bool { distance(spot, @center) < @radius }

pub fn Oval.contains(self, spot: Point) -> Bool { (spot - @center).over(@radii).length() < 1.0 }

pub fn Slab.contains(self, spot: Point) -> Bool {
  past_corner = (spot - @center).abs() - @size / 2.0 + point(@rounding, @rounding)
  past_corner.max(origin).length() < @rounding
}

pub fn Line.contains(self, spot: Point) -> Bool {
  distance_to_line(spot, @from, @to) < @width / 2.0
}

// These three move the edge outward all round, or inward if the margin is negative.
pub fn Circle.grown(self, margin: F64) -> Circle { Circle { ..self, radius: @radius + margin } }

pub fn Oval.grown(self, margin: F64) -> Oval {
  Oval { ..self, radii: @radii + point(margin, margin) }
}

pub fn Line.grown(self, margin: F64) -> Line { Line { ..self, width: @width + 2.0 * margin } }

// What's left inside a border of this width.
pub fn Slab.inside(self, border: F64, rounding: F64) -> Slab {
  Slab { center: @center, size: @size - point(border, border) * 2.0, rounding }
}

expect turn_between(point(2.0, 0.0), point(0.0, 3.0)).to_degrees() == 90.0
expect limited(point(6.0, 8.0), 5.0) == point(3.0, 4.0)
expect distance_to_line(point(2.0, 4.0), point(1.0, 0.0), point(5.0, 0.0)) == 4.0
expect distance_to_line(point(each(-2.0, 8.0), 4.0), point(1.0, 0.0), point(5.0, 0.0)) == 5.0

test "a slab has its whole sides, but not the tips of its corners" {
  slab = Slab { center: point(10.0, 0.0), size: point(20.0, 10.0), rounding: 3.0 }
  expect slab.contains(point(19.9, 0.0)) and slab.contains(point(10.0, -4.9))
  expect not slab.contains(point(20.1, 0.0)) and not slab.contains(point(19.9, 4.9))
}

test "an oval and a line grow by the same margin on every side" {
  oval = Oval { center: origin, radii: point(4.0, 2.0) }
  line = Line { from: point(-2.0, 0.0), to: point(2.0, 0.0), width: 4.0 }
  spot = each(point(4.9, 0.0), point(0.0, -2.9))
  expect oval.grown(1.0).contains(spot) and not oval.grown(0.8).contains(spot)
  expect line.grown(1.0).contains(spot) and not line.grown(0.8).contains(spot)
}

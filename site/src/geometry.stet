// Points on the ground, seen from above, with y pointing down.
import vectors

pub type Point = vectors.Vec2<F64>

pub data Circle { center: Point, radius: F64 }

pub fn point(x: F64, y: F64) -> Point { vectors.vec2(x, y) }
pub fn toward(angle: F64) -> Point { point(angle.cos(), angle.sin()) }
pub fn angle_of(direction: Point) -> F64 { direction.y.atan2(direction.x) }
pub fn distance(a: Point, b: Point) -> F64 { (a - b).length() }

// How far a spot is from the nearest point between two ends.
pub fn distance_to_line(spot: Point, from: Point, to: Point) -> F64 {
  direction = (to - from).normalize_or_zero()
  along = (spot - from).dot(direction).clamp(0.0, distance(from, to))
  distance(spot, from + direction * along)
}

// The turn from one direction to another, in radians. It's positive if that's clockwise.
pub fn turn_between(from: Point, to: Point) -> F64 { from.cross(to).atan2(from.dot(to)) }

pub fn limited(vector: Point, limit: F64) -> Point {
  length = vector.length()
  if length > limit { vector * (limit / length) } else { vector }
}

pub fn Circle.contains(self, spot: Point) -> Bool { distance(spot, @center) < @radius }

expect turn_between(point(2.0, 0.0), point(0.0, 3.0)).to_degrees() == 90.0
expect limited(point(6.0, 8.0), 5.0) == point(3.0, 4.0)
expect distance_to_line(point(2.0, 4.0), point(1.0, 0.0), point(5.0, 0.0)) == 4.0
expect distance_to_line(point(each(-2.0, 8.0), 4.0), point(1.0, 0.0), point(5.0, 0.0)) == 5.0

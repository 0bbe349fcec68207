// The parts of the yard that never move. Lengths are in the units that it's drawn in.
import ./geometry { Circle, Point, point }

pub const width = 1000.0
pub const height = 700.0
pub const units_per_meter = 150.0

// A brick edging runs round the patio, this far in from the sides of the yard.
pub const margin = 34.0

pub const spigot: Point = point(70.0, 350.0)
pub const hose_start: Point = point(122.0, 350.0)
pub const pipe_start: Point = point(margin - 8.0, spigot.y)
pub const pipe_end: Point = hose_start - point(8.0, 0.0)

// The pots stand right on the corners, so that the hose can't get wedged behind one.
pub const pots: List<Circle> = [
  Circle { center: point(48.0, 48.0), radius: 44.0 },
  Circle { center: point(952.0, 48.0), radius: 42.0 },
  Circle { center: point(952.0, 652.0), radius: 46.0 },
  Circle { center: point(48.0, 652.0), radius: 41.0 },
]

// The nearest spot that's at least `clearance` inside the edging.
pub fn onto_patio(spot: Point, clearance: F64) -> Point {
  inset = margin + clearance
  point(spot.x.clamp(inset, width - inset), spot.y.clamp(inset, height - inset))
}

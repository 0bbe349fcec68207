// A cat that naps in the sun, and bolts when a drop lands on it.
import ./geometry { Point, angle_of, distance, point, toward }
import ./plumbing { tick_seconds }
import ./wetness { Wetness }

const beds: List<Point> = [
  point(215.0, 135.0), point(830.0, 150.0), point(820.0, 570.0), point(545.0, 600.0),
  point(125.0, 505.0),
]

const radius = 36.0
const speed = 520.0
const ticks_per_print = 3

pub type Cat {
  pub readonly position: Point,
  pub readonly heading: F64 = 0.0,
  pub readonly ticks_run: Int = 0,
  bed: Point,
}

pub fn Cat.new() -> Cat { Cat { position: beds[0], bed: beds[0] } }

pub fn Cat.is_running(self) -> Bool { @position != @bed }

// It makes for the bed that's furthest from the nozzle, of those that are driest.
pub fn Cat.splash(edit self, landing: Point, nozzle: Point, wetness: Wetness) {
  if @is_running() or distance(landing, @position) > radius { return }
  @bed = beds
      .filter(bed => bed != @position)
      .min_by(bed => (wetness.level_at(bed), -distance(bed, nozzle)))
    else panic("there are other beds")
  @heading = angle_of(@bed - @position)
}

pub fn Cat.tick(edit self, edit wetness: Wetness) {
  stride = speed * tick_seconds
  if distance(@position, @bed) <= stride {
    @position = @bed
    return
  }

  @position += toward(@heading) * stride
  @ticks_run += 1
  if @ticks_run % ticks_per_print == 0 { @leave_print(edit wetness) }
}

fn Cat.leave_print(self, edit wetness: Wetness) {
  side = if @ticks_run / ticks_per_print % 2 == 0 { 9.0 } else { -9.0 }
  paw = @position + toward(@heading).perpendicular() * side
  wetness.dab(paw, 5.0)
  for toe in [-0.8, 0.0, 0.8] { wetness.dab(paw + toward(@heading + toe) * 9.0, 2.8) }
}

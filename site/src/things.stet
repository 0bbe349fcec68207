// The things on the hose, in the order that they're drawn, and the ground that each one covers. The
// picture and the presses both go by this order, so that a press lands on what the player sees.
import math { tau }
import ./blister { Blister }
import ./garden { Garden }
import ./geometry { Point, angle_of, distance, distance_to_line, point, toward }
import ./hose { Hose }
import ./meddling { Foot }
import ./plumbing { Place }
import ./section { Percent, Wall }
import ./yard

pub type Thing = blister(Blister) | wall(Place, Wall) | spigot(Percent) | tie(Place) | sandal(Foot)

// The corners of a split's gash, clockwise round its place.
pub const gash: List<Point> = [
  (-15.0, 0.0), (-9.0, -4.0), (-7.0, -10.0), (-2.0, -5.0), (2.0, -11.0), (5.0, -5.0), (10.0, -7.0),
  (15.0, 1.0), (8.0, 4.0), (6.0, 10.0), (1.0, 5.0), (-4.0, 11.0), (-6.0, 5.0), (-11.0, 6.0),
].map(((x, y)) => point(x, y))

// What's drawn under the pots and the cat, from the bottom up.
pub fn low(garden: Garden) -> List<Thing> {
  var all = List<Thing>()
  if garden.plumbing.blister is some(blister) { all.push(:blister(blister)) }
  for place, section in garden.plumbing.sections {
    if section.wall != :sound { all.push(:wall(place, section.wall)) }
  }

  all.push(:spigot(garden.spigot))
  all
}

// What's drawn over them.
pub fn high(garden: Garden) -> List<Thing> {
  feet = garden.meddling.feet
  var all = garden.meddling.ties.map(tie => Thing.tie(tie.place))
  for foot in feet { all.push(:sandal(foot)) }

  // A blister forms three places behind a foot, and a writhing hose swings that under the sandal.
  // So any damage there is drawn again.
  for foot in feet {
    behind = foot.place - 3
    if feet.any(other => other.place == behind) { continue }
    all.append(low(garden).filter(thing => thing.place() == behind and thing.is_damage()))
  }

  all
}

// All that's drawn at this spot, from the bottom up.
pub fn at(garden: Garden, spot: Point) -> List<Thing> {
  (low(garden) + high(garden)).filter(thing => thing.covers(garden.hose, spot))
}

pub fn Thing.place(self) -> Place {
  match self {
    :blister(blister) => blister.place
    :wall(place, _) | :tie(place) => place
    :spigot(_) => 0
    :sandal(foot) => foot.place
  }
}

pub fn Thing.is_damage(self) -> Bool { self is :blister(_) | :wall(_, :split | :patched) }

// The two ends of a tie's band, which goes round both legs of its fold.
pub fn band_ends(hose: Hose, place: Place) -> (Point, Point) {
  (behind, ahead) = (hose.joints[place - 1], hose.joints[place + 1])
  overhang = hose.direction(place) * 8.0
  (behind - overhang, ahead + overhang)
}

// The wheel opens counterclockwise, through one whole turn.
pub fn wheel_angle(opening: Percent) -> F64 { -tau * F64(opening) / 100.0 }

// These are the outlines that paint/ draws, without their shadows or a blister's glow.
fn Thing.covers(self, hose: Hose, spot: Point) -> Bool {
  offset = spot - hose.joints[@place()]
  along_hose = offset.rotate(toward(-angle_of(hose.direction(@place()))))
  match self {
    :blister(blister) => is_in_oval(along_hose, blister.radii() + point(2.0, 2.0))
    :wall(_, wall) => is_on_wall(along_hose, wall)
    :spigot(opening) => is_on_spigot(spot, opening)
    :tie(place) => {
      (from, to) = band_ends(hose, place)
      distance_to_line(spot, from, to) < 3.25 or distance(spot, from.mix(to, 0.5)) < 5.0
    }
    :sandal(foot) => is_on_sole(offset.rotate(toward(-foot.angle)) / foot.scale())
  }
}

fn is_on_wall(spot: Point, wall: Wall) -> Bool {
  match wall {
    :sound => false
    :holed => spot.length() < 5.0
    :taped => is_in_slab(spot, point(8.0, 10.0), 2.5)
    :patched => is_in_slab(spot, point(15.0, 12.0), 4.0)
    :split => is_on_split(spot)
    :nozzle => is_in_slab(spot - point(3.0, 0.0), point(9.0, 6.0), 3.0)
      or is_in_slab(spot + point(6.5, 0.0), point(9.5, 10.5), 4.0)
  }
}

// The gash is a fan of triangles round its place, and has a lip along each edge.
fn is_on_split(spot: Point) -> Bool {
  for i, from in gash {
    to = gash[(i + 1) % gash.size]
    is_inside =
      [from.cross(spot), spot.cross(to), (to - from).cross(spot - from)].all(side => side >= 0.0)
    if is_inside or distance_to_line(spot, from, to) < 3.0 { return true }
  }

  false
}

// The hose shows between the wheel's spokes, but not through them, the rim or the pipe.
fn is_on_spigot(spot: Point, opening: Percent) -> Bool {
  for spoke in 0..5 {
    tip = yard.spigot + toward(wheel_angle(opening) + tau * F64(spoke) / 5.0) * 29.0
    if distance_to_line(spot, yard.spigot, tip) < 4.5 { return true }
  }

  (distance(spot, yard.spigot) - 29.0).abs() < 4.5
    or distance(spot, yard.pipe_start) < 17.0
    or distance_to_line(spot, yard.pipe_start, yard.pipe_end) < 9.5
    or is_on_wall(yard.pipe_end - spot, :nozzle)
}

fn is_on_sole(spot: Point) -> Bool {
  is_in_oval(spot - point(-1.0, -30.0), point(24.0, 26.0))
    or is_in_oval(spot - point(0.0, -15.0), point(24.5, 28.5))
    or distance_to_line(spot, point(1.0, 0.0), point(0.0, 34.0)) < 20.0
}

fn is_in_oval(from_middle: Point, radii: Point) -> Bool { from_middle.over(radii).length() < 1.0 }

fn is_in_slab(from_middle: Point, half_size: Point, rounding: F64) -> Bool {
  past_corner = from_middle.abs() - half_size + point(rounding, rounding)
  past_corner.max(point(0.0, 0.0)).length() < rounding
}

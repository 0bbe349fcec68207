// The size and shape of each thing on the hose. paint/ draws these outlines, and presses are tested
// against them, so a thing is resized here for both. Shadows and a blister's glow aren't included.
//
// The spigot, a tie and the shapes for near misses are in the yard. The rest have their place at
// the origin, and x along the hose.
import math { tau }
import ./blister { Blister, full_growth }
import ./geometry { Circle, Line, Oval, Point, Slab, distance, origin, point, toward }
import ./hose { Hose }
import ./meddling { Foot }
import ./plumbing { Place }
import ./section { Percent, Wall }
import ./yard

pub const pinhole: Circle = Circle { center: origin, radius: 5.0 }
pub const tape: Slab = Slab { center: origin, size: point(16.0, 20.0), rounding: 2.5 }
pub const patch: Slab = Slab { center: origin, size: point(30.0, 24.0), rounding: 4.0 }

pub const nozzle_tip: Slab = Slab {
  center: point(3.0, 0.0),
  size: point(18.0, 12.0),
  rounding: 3.0,
}

pub const nozzle_collar: Slab = Slab {
  center: point(-6.5, 0.0),
  size: point(19.0, 21.0),
  rounding: 4.0,
}

// The corners of a split's gash, clockwise round its place. It has a lip along each edge.
pub const gash: List<Point> = [
  (-15.0, 0.0), (-9.0, -4.0), (-7.0, -10.0), (-2.0, -5.0), (2.0, -11.0), (5.0, -5.0), (10.0, -7.0),
  (15.0, 1.0), (8.0, 4.0), (6.0, 10.0), (1.0, 5.0), (-4.0, 11.0), (-6.0, 5.0), (-11.0, 6.0),
].map(((x, y)) => point(x, y))

pub const lip_width = 6.0

// A split or its patch is drawn within this distance of its place.
pub const split_radius = 18.0

pub fn is_on_wall(spot: Point, wall: Wall) -> Bool {
  match wall {
    :sound => false
    :holed => pinhole.contains(spot)
    :taped => tape.contains(spot)
    :patched => patch.contains(spot)
    :split => is_on_split(spot)
    :nozzle => nozzle_tip.contains(spot) or nozzle_collar.contains(spot)
  }
}

// The gash is a fan of triangles round its place.
fn is_on_split(spot: Point) -> Bool {
  for i, from in gash {
    to = gash[(i + 1) % gash.size]
    is_inside =
      [from.cross(spot), spot.cross(to), (to - from).cross(spot - from)].all(side => side >= 0.0)
    if is_inside or (Line { from, to, width: lip_width }).contains(spot) { return true }
  }

  false
}

// How far a blister reaches from its place, inside its rim, when it's new and when it's full.
const new_blister_radius = 13.0
pub const full_blister_radius = 25.0
pub const blister_rim = 2.0

pub fn blister_radius(blister: Blister) -> F64 {
  swelling = full_blister_radius - new_blister_radius
  new_blister_radius + swelling * F64(blister.growth) / F64(full_growth)
}

// A blister inside its rim. It shakes harder as it stretches. Its growth changes on each tick, so
// that times the quiver, which then slows with the rest of the garden.
pub fn bulge(blister: Blister) -> Oval {
  quiver = (0.9 * F64(blister.growth)).sin() * (1.0 + F64(blister.percent()) / 50.0)
  radius = blister_radius(blister)
  Oval { center: origin, radii: point(radius - quiver, radius + quiver) }
}

pub fn is_on_blister(spot: Point, blister: Blister) -> Bool {
  bulge(blister).grown(blister_rim).contains(spot)
}

// A tie's band goes round both legs of its fold, and has a knot in the middle.
pub fn band(hose: Hose, place: Place) -> Line {
  overhang = hose.direction(place) * 8.0
  Line {
    from: hose.joints[place - 1] - overhang,
    to: hose.joints[place + 1] + overhang,
    width: 6.5,
  }
}

pub fn knot_of(band: Line) -> Circle { Circle { center: band.from.mix(band.to, 0.5), radius: 5.0 } }

pub fn is_on_tie(spot: Point, band: Line) -> Bool {
  band.contains(spot) or knot_of(band).contains(spot)
}

// A press in here has just missed the tie.
pub fn near_tie(hose: Hose, place: Place) -> Line {
  Line { from: hose.joints[place - 1], to: hose.joints[place + 1], width: 24.0 }
}

// A bare foot is a ball and a heel. Its sandal has a rim round those, and a cap under the toes.
pub const ball: Oval = Oval { center: point(0.0, -15.0), radii: point(18.0, 22.0) }
pub const heel: Line = Line { from: point(1.0, 0.0), to: point(0.0, 34.0), width: 27.0 }
pub const toe_cap: Oval = Oval { center: point(-1.0, -30.0), radii: point(24.0, 26.0) }
pub const sandal_rim = 6.5

// A foot looks larger while it's still coming down.
pub fn foot_scale(foot: Foot) -> F64 { 1.0 + F64(100 - foot.squash) / 300.0 }

pub fn is_on_sandal(spot: Point, foot: Foot) -> Bool {
  planted = spot / foot_scale(foot)
  toe_cap.contains(planted)
    or ball.grown(sandal_rim).contains(planted)
    or heel.grown(sandal_rim).contains(planted)
}

// A press in here has just missed the sandal that stands on this spot of the yard.
pub fn near_sandal(spot: Point, foot: Foot) -> Line {
  to_heel = toward(foot.angle).perpendicular() * heel.to.y
  Line { from: spot - to_heel, to: spot + to_heel, width: heel.grown(sandal_rim + 5.0).width }
}

pub const flange: Circle = Circle { center: yard.pipe_start, radius: 17.0 }
pub const pipe: Line = Line { from: yard.pipe_start, to: yard.pipe_end, width: 19.0 }

// The wheel's spokes reach to the middle of its rim, and are as thick as that.
pub const spoke_count = 5
pub const spoke_length = 29.0
pub const spoke_width = 9.0
pub const wheel_radius: F64 = (spoke_length + spoke_width / 2.0).ceil()

// The wheel opens counterclockwise, through one whole turn.
pub fn wheel_angle(opening: Percent) -> F64 { -tau * F64(opening) / 100.0 }

// Where a spoke ends, from the hub of a wheel that's turned by this angle.
pub fn spoke_tip(spoke: Int, angle: F64) -> Point {
  toward(angle + tau * F64(spoke) / F64(spoke_count)) * spoke_length
}

// The hose shows between the wheel's spokes, but not through them, the rim or the pipe. The pipe
// ends in a nozzle that faces backward.
pub fn is_on_spigot(spot: Point, opening: Percent) -> Bool {
  for spoke in 0..spoke_count {
    tip = yard.spigot + spoke_tip(spoke, wheel_angle(opening))
    if (Line { from: yard.spigot, to: tip, width: spoke_width }).contains(spot) { return true }
  }

  (distance(spot, yard.spigot) - spoke_length).abs() < spoke_width / 2.0
    or flange.contains(spot)
    or pipe.contains(spot)
    or is_on_wall(yard.pipe_end - spot, :nozzle)
}

// How the hose moves. It's a chain of joints, one for each section, that resists bending and drags
// on the stones. Nothing tells it to thrash: the jet pushes the nozzle backward, whichever way it's
// pointing, and above a certain flow no shape can balance that. Each joint has a mass of 1.
import ./geometry { Circle, Point, distance, limited, point, toward, turn_between }
import ./plumbing { Place, nozzle, section_count, ticks_per_second }
import ./section { Degrees }
import ./yard

pub const link_length = 14.0
pub const radius = 7.0

// Springs this stiff stay stable only if the steps are short.
const steps_per_tick = 20
const step_seconds: F64 = 1.0 / F64(ticks_per_second * steps_per_tick)

const stiffness = 2_000_000.0
const fold_stiffness = 36_000_000.0
const friction = 280.0
const drag = 0.7
const rubber_damping = 60.0

// The nozzle's push, for a flow of 1 mL a second. It grows with the square of the flow.
const thrust = 0.17

// A loose nozzle rolls from side to side, by up to this many radians, so no dance repeats itself.
const widest_roll = 0.2

// The hose rolls as a split shoves it, which swings the gush from one side to the other and back.
// This is in radians a second.
const gush_roll_rate = 6.0

// A running nozzle is nudged toward the middle when it's this near to the edging.
const edge_zone = 220.0

const grip_stiffness = 9000.0
const grip_damping = 420.0
const grip_strength = 160_000.0

// A hand this near to the nozzle can point it, as well as carry it.
pub const neck: Place = nozzle - 6

pub data Pull { place: Place, target: Point, heading: Point? = none }
pub data Fold { place: Place, radians: F64 }
pub data Gush { place: Place, flow: Int }

// Everything that acts on the hose during a tick.
pub data Loads {
  nozzle_flow: Int = 0,
  gushes: List<Gush> = [],
  pulls: List<Pull> = [],
  folds: List<Fold> = [],
  pinned: List<Place> = [],
  obstacles: List<Circle> = [],
}

pub type Hose { pub readonly joints: List<Point>, velocities: List<Point>, seconds: F64 = 0.0 }
  claim @joints.size == section_count and @velocities.size == section_count

// A hose that lies in a lazy wave across the patio.
pub fn Hose.new() -> Hose {
  var joints: List<Point> = [yard.hose_start]
  for i in 0..nozzle {
    joints.push(joints[i] + toward(-(0.6 + 0.016 * F64(i)) * (F64(i) * 0.15).sin()) * link_length)
  }

  Hose { joints, velocities: List.filled(section_count, point(0.0, 0.0)) }
}

// The way that water runs at this place.
pub fn Hose.direction(self, place: Place) -> Point {
  (@joints[min(place + 1, nozzle)] - @joints[max(place - 1, 0)]).normalize_or_zero()
}

// The way that a split here would gush, seen from above. It's shorter as it swings over the top.
pub fn Hose.gush_direction(self, place: Place) -> Point {
  roll = gush_roll_rate * @seconds + 1.5 * (1.3 * @seconds).sin() + F64(place)
  @direction(place).perpendicular() * (3.0 * roll.sin()).clamp(-1.0, 1.0)
}

pub fn Hose.velocity(self, place: Place) -> Point { @velocities[place] }

// How far the hose turns clockwise at this place, in radians.
pub fn Hose.turn(self, place: Place) -> F64 {
  if place == 0 or place == nozzle { return 0.0 }
  turn_between(@joints[place] - @joints[place - 1], @joints[place + 1] - @joints[place])
}

pub fn Hose.bend(self, place: Place) -> Degrees {
  claim never panics

  @turn(place).abs().to_degrees().round().to_int_clamped(0, 180)
}

pub fn Hose.tick(edit self, loads: Loads) {
  // However hard it's pulled, it stays on the spigot and under whatever pins it.
  claim identical(@joints[0], (old @joints)[0])
  claim every place in loads.pinned { identical(@joints[place], (old @joints)[place]) }

  @seconds += plumbing.tick_seconds
  for _ in 0..steps_per_tick { @step(loads) }
}

// Forces change the velocities first. Then the joints move, are put back where they may be, and
// take their velocities from how far they really went.
fn Hose.step(edit self, loads: Loads) {
  claim identical(@joints[0], (old @joints)[0])
  claim every place in loads.pinned { identical(@joints[place], (old @joints)[place]) }

  @recoil(thrust * F64(loads.nozzle_flow).powi(2), loads.pulls.is_empty())
  for gush in loads.gushes {
    @push(gush.place, @gush_direction(gush.place) * (-thrust * F64(gush.flow).powi(2)))
  }

  for place in 1..nozzle { @twist(place, -stiffness * @turn(place)) }
  for fold in loads.folds { @hold_fold(fold) }
  for pull in loads.pulls { @pull(pull) }
  @lose_energy()

  before = copy @joints
  for place in 0..section_count { @joints[place] += @velocities[place] * step_seconds }
  @keep_length()
  for edit joint in @joints { joint = clear_of(loads.obstacles, joint) }

  // The spigot holds two joints, so that the hose leaves it straight.
  for place in 0..2 { @joints[place] = before[place] }
  for place in loads.pinned { @joints[place] = before[place] }
  for place, joint in @joints { @velocities[place] = (joint - before[place]) / step_seconds }
}

fn Hose.push(edit self, place: Place, force: Point) { @velocities[place] += force * step_seconds }

// The second push is stagecraft. Without it, a loose nozzle spends its time sliding along the
// edging and watering the lawn.
fn Hose.recoil(edit self, force: F64, is_loose: Bool) {
  roll = widest_roll * (1.3 * @seconds).sin() * (0.37 * @seconds).sin()
  @push(nozzle, @direction(nozzle).rotate(toward(roll)) * -force)
  if not is_loose { return }
  inward = yard.onto_patio(@joints[nozzle], edge_zone) - @joints[nozzle]
  @push(nozzle, inward * (0.5 * force / edge_zone))
}

// Turns the two links at a joint against each other, without pushing the hose as a whole.
fn Hose.twist(edit self, place: Place, torque: F64) {
  scale = torque / (link_length * link_length)
  behind = (@joints[place] - @joints[place - 1]).perpendicular() * scale
  ahead = (@joints[place + 1] - @joints[place]).perpendicular() * scale
  @push(place - 1, behind)
  @push(place + 1, ahead)
  @push(place, (behind + ahead) * -1.0)
}

// The second term cancels the rubber's own spring, so that the fold settles at just its angle.
fn Hose.hold_fold(edit self, fold: Fold) {
  shortfall = fold.radians - @turn(fold.place)
  @twist(fold.place, fold_stiffness * shortfall + stiffness * fold.radians)
}

// A hand has only so much strength, so it can't stretch the hose by reaching too far.
fn Hose.pull(edit self, pull: Pull) {
  spring = limited((pull.target - @joints[pull.place]) * grip_stiffness, grip_strength * 4.0)
  @push(pull.place, limited(spring - @velocities[pull.place] * grip_damping, grip_strength))
  if pull.place >= neck and pull.heading is some(heading) { @aim(pull.place, heading) }
}

// A wrist is too weak to kink the hose.
fn Hose.aim(edit self, place: Place, heading: Point) {
  link = @joints[place] - @joints[place - 1]
  torque = stiffness * (3.0 * turn_between(link, heading)).clamp(-0.45, 0.45)
  force = link.perpendicular() * (torque / (link_length * link_length))
  @push(place, force)
  @push(place - 1, force * -1.0)
}

fn Hose.lose_energy(edit self) {
  for place in 0..nozzle {
    rubbing = (@velocities[place + 1] - @velocities[place]) * rubber_damping
    @push(place, rubbing)
    @push(place + 1, rubbing * -1.0)
  }

  for edit velocity in @velocities {
    velocity -= limited(velocity, (friction + drag * velocity.length()) * step_seconds)
  }
}

fn Hose.keep_length(edit self) {
  for place in 0..nozzle {
    link = @joints[place + 1] - @joints[place]
    correction = link * (0.5 - 0.5 * link_length / max(link.length(), 0.001))
    @joints[place] += correction
    @joints[place + 1] -= correction
  }
}

fn clear_of(obstacles: [Circle], joint: Point) -> Point {
  var spot = joint
  for obstacle in obstacles {
    reach = obstacle.radius + radius
    if distance(spot, obstacle.center) < reach {
      spot = obstacle.center + (spot - obstacle.center).normalize_or_zero() * reach
    }
  }

  yard.onto_patio(spot, radius)
}

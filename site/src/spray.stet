// Water in the air. Each milliliter that leaves the hose flies as one drop.
import random { Rng }
import ./geometry { Point, point, toward }
import ./plumbing { tick_seconds }
import ./section { Pascals, mains_pressure }
import ./yard { units_per_meter }

const gravity: F64 = 9.8 * units_per_meter

// What a leak and the nozzle would do with the whole mains pressure behind them.
const highest_leap_decimeters = 24
const fastest_jet = 900.0

// A real drop keeps all of the hose's speed, but then most of the spray would miss the patio.
const fling = 0.22

pub data Drop { position: Point, velocity: Point, height: F64, climb: F64 }

pub table Pattern | scatter: F64 {
  stream          | 0.018
  gush            | 0.07
  fan             | 0.14
  fountain        | 0.13
}

// Where an outlet is, and which way it points.
pub data Aim { position: Point, direction: Point }

// An outlet as it swings from one aim to another during a tick.
pub data Jet { pattern: Pattern, pressure: Pascals, from: Aim, to: Aim }

pub type Spray { pub readonly drops: List<Drop>, rng: Rng }

pub fn Spray.new() -> Spray { Spray { drops: [], rng: random.new(1) } }

pub fn leap_meters(pressure: Pascals) -> F64 {
  F64(highest_leap_decimeters * pressure) / F64(10 * mains_pressure)
}

// The height that the player is told of. It's rounded down, so the water really gets there.
pub fn leap_decimeters(pressure: Pascals) -> Int {
  highest_leap_decimeters * pressure / mains_pressure
}

// The drops leave at even moments through the tick, so that a swinging jet makes a smooth ribbon.
pub fn Spray.squirt(edit self, jet: Jet, milliliters: Int) {
  require milliliters >= 0
  claim @drops.size == old @drops.size + milliliters

  for i in 0..milliliters {
    moment = (F64(i) + @rng.float()) / F64(milliliters)
    @drops.push(launch(jet, moment, edit @rng))
  }
}

// Returns where drops landed.
pub fn Spray.tick(edit self) -> List<Point> {
  claim @drops.size + result.size == old @drops.size

  for edit drop in @drops { drop.fly(tick_seconds) }

  landed = @drops.filter(drop => not drop.is_in_the_air()).map(drop => drop.position)
  @drops.retain(drop => drop.is_in_the_air())
  landed
}

fn launch(jet: Jet, moment: F64, edit rng: Rng) -> Drop {
  (speed, climb) = speed_and_climb(jet)
  wobble = toward(rng.normal() * jet.pattern.scatter) * (1.0 + rng.normal() * jet.pattern.scatter)
  direction = jet.from.direction.mix(jet.to.direction, moment).rotate(wobble)
  swing = (jet.to.position - jet.from.position) / tick_seconds
  var drop = Drop {
    position: jet.from.position.mix(jet.to.position, moment),
    velocity: direction * speed + swing * fling,
    height: 2.0,
    climb: climb * (1.0 - 0.05 * rng.float()),
  }

  drop.fly((1.0 - moment) * tick_seconds)
  drop
}

fn speed_and_climb(jet: Jet) -> (F64, F64) {
  if jet.pattern == :fountain {
    climb = (2.0 * gravity * leap_meters(jet.pressure) * units_per_meter).sqrt()
    return (25.0 + 0.05 * climb, climb)
  }

  speed = fastest_jet * (F64(jet.pressure) / F64(mains_pressure)).sqrt()
  (speed, 170.0 + 0.16 * speed)
}

fn Drop.is_in_the_air(self) -> Bool { @height > 0.0 }

fn Drop.fly(edit self, seconds: F64) {
  @position += @velocity * seconds
  @height += (@climb - 0.5 * gravity * seconds) * seconds
  @climb -= gravity * seconds
}

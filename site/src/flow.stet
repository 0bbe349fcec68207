// Where the pressure goes. The hose is a ladder of resistances, each of which loses pressure with
// the square of the flow through it. They're given in pascals for a flow of 1 mL a second.
import ./section { Pascals, Percent, Section, mains_pressure }

const spigot_resistance = 0.64
const section_resistance = 0.006
const pinch_resistance = 0.4
const nozzle_resistance = 0.6
const thumbed_nozzle_resistance = 3.0
const pinhole_resistance = 80.0

// A flow in milliliters a second. The spigot can't supply as much as this limit.
pub type Rate = Int where 0 <= it <= 1000

// The pressure that arrives at each section, from the spigot to the nozzle.
pub fn pressures_along(sections: [Section], spigot: Percent) -> List<Pascals> {
  claim result.size == sections.size
  claim every i in 1..result.size { result[i] <= result[i - 1] }
  claim every j in 0..result.size {
    every i in 0..j {
      if sections[i].is_blocked() { result[j] == 0 }
    }
  }

  // The spigot sets the most that there can be, so there's none when it's shut.
  claim every pressure in result { pressure <= 4000 * spigot }

  intakes = intakes_along(sections)
  var pressures = List<Pascals>()
  var pressure = left_after(mains_pressure / 100 * spigot, spigot_resistance, intakes[0])
  for at, section in sections {
    pressures.push(pressure)
    pressure = if section.is_blocked() {
      0
    } else {
      left_after(pressure, resistance_of(section), intakes[at + 1])
    }
  }

  pressures
}

// How fast water leaves the hose at this section.
pub fn outflow(section: Section, pressure: Pascals) -> Rate {
  claim if result > 0 {
    pressure > 0 and (section.wall == :nozzle or section.is_leaking() or section.is_gushing())
  }

  resistance = outlet_resistance(section) else return 0
  if pressure == 0 { return 0 }
  (F64(pressure) / resistance).sqrt().round().to_int_clamped(0, 1000)
}

pub proof fn a_split_passes_what_the_nozzle_would(split: Section, pressure: Pascals) {
  claim if split.wall == :split {
    as_nozzle = outflow(Section { ..split, wall: :nozzle }, pressure)
    outflow(split, pressure) == if split.handling.squash == 0 { as_nozzle } else { 0 }
  }
}

// For each section, the flow that one pascal would drive into it and all that lies beyond it. The
// extra zero at the end is for the dead end past the last section.
fn intakes_along(sections: [Section]) -> List<F64> {
  var intakes = List.filled(sections.size + 1, 0.0)
  for at, section in reverse sections {
    if outlet_resistance(section) is some(resistance) { intakes[at] = 1.0 / resistance.sqrt() }
    if section.is_blocked() { continue }
    beyond = intakes[at + 1]
    intakes[at] += beyond * fraction_left(resistance_of(section), beyond).sqrt()
  }

  intakes
}

fn resistance_of(section: Section) -> F64 {
  narrowing = 100.0 / F64(section.opening())
  section_resistance + pinch_resistance * (narrowing * narrowing - 1.0)
}

fn outlet_resistance(section: Section) -> F64? {
  if section.is_leaking() { return pinhole_resistance }
  if section.wall != :nozzle and not section.is_gushing() { return none }
  if section.handling.is_thumbed { thumbed_nozzle_resistance } else { nozzle_resistance }
}

// The part of a pressure that gets through a resistance, to a stretch of hose with this intake.
fn fraction_left(resistance: F64, intake: F64) -> F64 { 1.0 / (1.0 + resistance * intake * intake) }

fn left_after(pressure: Pascals, resistance: F64, intake: F64) -> Pascals {
  claim result <= pressure

  (F64(pressure) * fraction_left(resistance, intake)).round().to_int_clamped(0, pressure)
}

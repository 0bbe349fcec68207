// How each outlet aims the water that it releases.
import ./geometry { toward }
import ./hose { Hose }
import ./plumbing { Place, Plumbing, nozzle }
import ./section { Wall }
import ./spray { Aim, Jet, Pattern }

// The jet at this place, during a tick that moved the hose from one shape to another.
pub fn jet_at(place: Place, water: Plumbing, before: Hose, after: Hose) -> Jet {
  section = water.sections[place]
  Jet {
    pattern: pattern_of(section.wall, section.handling.is_thumbed),
    pressure: water.pressures[place],
    from: aim_of(before, place, section.wall),
    to: aim_of(after, place, section.wall),
  }
}

table pattern_of(wall: Wall, is_thumbed: Bool) -> Pattern {
  :nozzle or :split | true  => :fan
  :nozzle           | false => :stream
  :split            | false => :gush
  _                 | _     => :fountain
}

// The nozzle points along the hose, a split across it, and the pinholes lean to alternate sides.
fn aim_of(hose: Hose, place: Place, wall: Wall) -> Aim {
  along = hose.direction(place)
  if place == nozzle {
    return Aim { position: hose.joints[place] + along * 10.0, direction: along }
  }

  side = if place % 2 == 0 { 1.0 } else { -1.0 }
  direction = if wall == :split {
    hose.gush_direction(place)
  } else {
    along.rotate(toward(0.7 * side))
  }

  Aim { position: hose.joints[place], direction }
}

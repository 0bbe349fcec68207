// The things on the hose, in the order that they're drawn, and the ground that each one covers. The
// picture and the presses both go by this order, so that a press lands on what the player sees.
import ./blister { Blister, clearance }
import ./garden { Garden }
import ./geometry { Point, angle_of, toward }
import ./hose { Hose }
import ./meddling { Foot }
import ./outlines
import ./plumbing { Place }
import ./section { Percent, Wall }

pub type Thing = blister(Blister) | wall(Place, Wall) | spigot(Percent) | tie(Place) | sandal(Foot)

// What's drawn under the pots and the cat, from the bottom up.
pub fn low(garden: Garden) -> List<Thing> {
  var all = List<Thing>()
  if garden.plumbing.blister is some(blister) { all.push(:blister(blister)) }
  for place, section in garden.plumbing.sections {
    if section.wall != :sound { all.push(:wall(place, section.wall)) }
  }

  all.push(:spigot(garden.spigot))
  all
}

// What's drawn over them.
pub fn high(garden: Garden) -> List<Thing> {
  feet = garden.meddling.feet
  var all = garden.meddling.ties.map(tie => Thing.tie(tie.place))
  for foot in feet { all.push(:sandal(foot)) }

  // A blister forms as close behind a foot as it can, and a writhing hose swings that place under
  // the sandal. So any damage there is drawn again.
  for foot in feet {
    behind = foot.place - clearance
    if feet.any(other => other.place == behind) { continue }
    all.append(low(garden).filter(thing => thing.place() == behind and thing.is_damage()))
  }

  all
}

// All that's drawn at this spot, from the bottom up.
pub fn at(garden: Garden, spot: Point) -> List<Thing> {
  (low(garden) + high(garden)).filter(thing => thing.covers(garden.hose, spot))
}

pub fn Thing.place(self) -> Place {
  match self {
    :blister(blister) => blister.place
    :wall(place, _) | :tie(place) => place
    :spigot(_) => 0
    :sandal(foot) => foot.place
  }
}

pub fn Thing.is_damage(self) -> Bool { self is :blister(_) | :wall(_, :split | :patched) }

fn Thing.covers(self, hose: Hose, spot: Point) -> Bool {
  offset = spot - hose.joints[@place()]
  along_hose = offset.rotate(toward(-angle_of(hose.direction(@place()))))
  match self {
    :blister(blister) => outlines.is_on_blister(along_hose, blister)
    :wall(_, wall) => outlines.is_on_wall(along_hose, wall)
    :spigot(opening) => outlines.is_on_spigot(spot, opening)
    :tie(place) => outlines.is_on_tie(spot, outlines.band(hose, place))
    :sandal(foot) => outlines.is_on_sandal(offset.rotate(toward(-foot.angle)), foot)
  }
}

// The things on the hose, in the order that they're drawn, and where each one's outline lies. The
// picture and the presses both go by this order, so that a press lands on what the player sees.
import ./blister { Blister, clearance }
import ./garden { Garden }
import ./geometry { Point, angle_of, distance, toward }
import ./hose { Hose }
import ./meddling { Foot }
import ./outlines { blister_radius, split_radius }
import ./plumbing { Place }
import ./section { Percent, Wall }

pub type Thing = blister(Blister) | wall(Place, Wall) | spigot(Percent) | tie(Place) | sandal(Foot)

// Each of these three lists goes from the bottom up.
pub fn under_pots_and_cat(garden: Garden) -> List<Thing> {
  var pile = List<Thing>()
  if garden.plumbing.blister is some(blister) { pile.push(:blister(blister)) }
  for place, section in garden.plumbing.sections {
    if section.wall != :sound { pile.push(:wall(place, section.wall)) }
  }

  pile.push(:spigot(garden.spigot))
  pile
}

pub fn over_pots_and_cat(garden: Garden) -> List<Thing> {
  feet = garden.meddling.feet
  var pile = garden.meddling.ties.map(tie => Thing.tie(tie.place))
  for foot in feet { pile.push(:sandal(foot)) }

  // A blister forms as close behind a foot as it can, and a writhing hose swings that place under
  // the sandal. So any damage there is drawn again.
  for foot in feet {
    behind = foot.place - clearance
    if feet.any(other => other.place == behind) { continue }
    pile.append(
      under_pots_and_cat(garden).filter(thing => thing.place() == behind and thing.is_damage())
    )
  }

  pile
}

pub fn all(garden: Garden) -> List<Thing> { under_pots_and_cat(garden) + over_pots_and_cat(garden) }

pub fn Thing.place(self) -> Place {
  match self {
    :blister(blister) => blister.place
    :wall(place, _) | :tie(place) => place
    :spigot(_) => 0
    :sandal(foot) => foot.place
  }
}

pub fn Thing.is_damage(self) -> Bool { self is :blister(_) | :wall(_, :split | :patched) }

// Whether it's drawn at this spot.
pub fn Thing.covers(self, hose: Hose, spot: Point) -> Bool {
  offset = spot - hose.joints[@place()]
  along_hose = offset.rotate(toward(-angle_of(hose.direction(@place()))))
  match self {
    :blister(blister) => outlines.is_on_blister(along_hose, blister)
    :wall(_, wall) => outlines.is_on_wall(along_hose, wall)
    :spigot(opening) => outlines.is_on_spigot(spot, opening)
    :tie(place) => outlines.is_on_tie(spot, outlines.band(hose, place))
    :sandal(foot) => outlines.is_on_sandal(offset.rotate(toward(-foot.angle)), foot)
  }
}

// Whether a press here is close enough to have just missed it.
pub fn Thing.is_near(self, hose: Hose, spot: Point) -> Bool {
  joint = hose.joints[@place()]
  match self {
    :blister(blister) => distance(spot, joint) < max(blister_radius(blister), split_radius)
    :wall(_, _) => @is_damage() and distance(spot, joint) < split_radius
    :spigot(_) => false
    :tie(place) => outlines.near_tie(hose, place).contains(spot)
    :sandal(foot) => outlines.near_sandal(joint, foot).contains(spot)
  }
}

// The things that a player can do to the hose, and where on it each one lands.
import ./garden { Garden }
import ./geometry { Circle, Point, angle_of, distance, distance_to_line, toward }
import ./history { is_noted }
import ./meddling { Foot, Hand, Tie }
import ./outlines { blister_radius, split_radius }
import ./plumbing {
  Place, differ_only_in_walls, is_clear_of_brass, is_poked, is_taped, nozzle, section_count,
}
import ./things { Thing }
import ./yard

// How near to the hose a press has to be.
const reach = 55.0

// A press reaches the wheel from a little outside its rim.
const wheel: Circle = Circle { center: yard.spigot, radius: 46.0 }

// A tie or a foot needs this many sections between it and the next, or an end of the hose.
const elbow_room = 4

// A press that just misses a sandal or a tie's band still counts, within this distance of a line.
const sandal_radius = 25.0
const band_radius = 12.0

// That line reaches this far to each side of the hose, for a sandal.
const sandal_reach = 34.0

// A tool that `is_held` lasts only as long as the press.
pub table Tool | label: Str | is_held: Bool | hint: Str {
  hold         | "Hold"     | true          | "Drag the hose by its neck to aim it, or from further back to let it whip."
  kink         | "Kink"     | false         | "Press the hose to tie a fold in it, and again to untie it. It kinks if the bend beats the pressure."
  step         | "Step"     | false         | "Press the hose to stand on it, and press the foot to lift it. You have two feet."
  poke         | "Poke"     | false         | "Press the hose to poke a pinhole, or a big blister to burst it. Every leak steals pressure from the rest."
  thumb        | "Thumb"    | true          | "Press and hold a leak to stop it, or the nozzle or a split to make it fan out."
  tape         | "Tape"     | false         | "Press a pinhole to plug it, or a split to patch it once its pressure is off."
}

pub fn Tool.shortcut(self) -> Text { "{Int(self) + 1}" }

pub fn Tool.suits(self, garden: Garden, place: Place) -> Bool {
  wall = garden.plumbing.sections[place].wall
  if @is_held and garden.meddling.hands.any(hand => hand.place == place) { return false }
  match self {
    :hold => true
    :kink => can_toggle(place, garden.meddling.ties.map(tie => tie.place))
    // Damage can be near a foot or the spigot, and a foot has to be able to reach it.
    :step => wall is :split | :patched
      or garden.plumbing.blister?.place == place
      or can_toggle(place, garden.meddling.feet.map(foot => foot.place))
    :poke => is_clear_of_brass(place)
    :thumb => wall is :holed | :split | :nozzle
    :tape => wall is :holed | :split
  }
}

fn can_toggle(place: Place, taken: [Place]) -> Bool {
  has_room = elbow_room <= place <= nozzle - elbow_room
    and taken.all(other => (other - place).abs() > elbow_room)
  has_room or taken.has(place)
}

// Whether a press at this spot works the spigot's wheel, in place of using the tool. It gives way
// only to a sandal, tie, blister, split, patch or tape that shows, and that the tool acts on.
pub fn Tool.works_wheel(self, garden: Garden, spot: Point) -> Bool {
  if not wheel.contains(spot) { return false }
  match things.at(garden, spot).last() {
    none | some(:wall(_, :holed | :nozzle)) => true
    some(:wall(_, :split)) if self == :poke => true
    some(on_top) => not lands_on(self, on_top)
  }
}

// The place that a press at this spot would act on.
pub fn Tool.place_near(self, garden: Garden, spot: Point) -> Place? {
  on_top = things.at(garden, spot)
    .last_where(thing => lands_on(self, thing) and @suits(garden, thing.place()))
  if on_top is some(thing) { return thing.place() }
  if @prop_near(garden, spot) is some(place) { return place }
  if self is :poke | :step and @damage_near(garden, spot) is some(place) { return place }

  var nearest: Place? = none, shortest = reach
  for place in 0..section_count {
    gap = distance(garden.hose.joints[place], spot)
    if gap < shortest and @suits(garden, place) {
      nearest = place
      shortest = gap
    }
  }

  nearest
}

// A tool passes through anything else. The pin does nothing to a pinhole or a split, but it stops
// there, so as not to burst what's beneath.
table lands_on(tool: Tool, thing: Thing) -> Bool {
  :step                             | :sandal(_)                        => true
  :kink                             | :tie(_)                           => true
  :poke or :step                    | :blister(_) or :wall(_, :patched) => true
  :poke or :step or :thumb or :tape | :wall(_, :split)                  => true
  :poke                             | :wall(_, :taped)                  => true
  :poke or :thumb or :tape          | :wall(_, :holed)                  => true
  :thumb                            | :wall(_, :nozzle)                 => true
  _                                 | _                                 => false
}

// The tie or the foot that a press with this tool has just missed.
fn Tool.prop_near(self, garden: Garden, spot: Point) -> Place? {
  joints = garden.hose.joints
  match self {
    :kink => garden.meddling.ties.last_where(tie => is_near_band(spot, joints, tie))?.place
    :step => garden.meddling.feet.last_where(foot => is_near_sandal(spot, joints, foot))?.place
    else => none
  }
}

// The blister, split or patch that a press has just missed.
fn Tool.damage_near(self, garden: Garden, spot: Point) -> Place? {
  var near = List<Place>()
  for place in 0..section_count {
    radius = damage_radius(garden, place) else continue
    if distance(spot, garden.hose.joints[place]) < radius and @suits(garden, place) {
      near.push(place)
    }
  }

  near.min_by(place => distance(spot, garden.hose.joints[place]))
}

fn damage_radius(garden: Garden, place: Place) -> F64? {
  is_torn = garden.plumbing.sections[place].wall is :split | :patched
  if garden.plumbing.blister is some(blister) and blister.place == place {
    return max(blister_radius(blister), split_radius)
  }

  if is_torn { split_radius } else { none }
}

fn is_near_band(spot: Point, joints: [Point], tie: Tie) -> Bool {
  distance_to_line(spot, joints[tie.place - 1], joints[tie.place + 1]) < band_radius
}

fn is_near_sandal(spot: Point, joints: [Point], foot: Foot) -> Bool {
  to_heel = toward(foot.angle).perpendicular() * sandal_reach
  distance_to_line(spot, joints[foot.place] - to_heel, joints[foot.place] + to_heel) < sandal_radius
}

pub fn Tool.apply(self, edit garden: Garden, place: Place, hand_id: Int) {
  // No tool moves water, changes a kink or shifts the hose. That's left to the next tick.
  claim differ_only_in_walls(old garden.plumbing, garden.plumbing)
  claim identical(garden.hose, old garden.hose)

  // Only the pin splits the hose or ends a blister, and only tape mends it.
  spec was = old garden.plumbing
  claim match self {
    :poke if 1 <= place <= 58 => is_poked(was, garden.plumbing, place)
    :tape => is_taped(was, garden.plumbing, place)
    else => identical(garden.plumbing, was)
  }

  // Whichever tool it is, Undo is told of the press just if it made, taped or reopened a pinhole.
  claim is_noted(
    old garden.history,
    garden.history,
    place,
    was.sections[place].wall,
    garden.plumbing.sections[place].wall,
  )

  // No blister, split or patch is out of a foot's reach, and a foot can always be lifted.
  spec stood = (old garden.meddling.feet).any(foot => foot.place == place)
  spec is_damaged = was.sections[place].wall is :split | :patched or was.blister?.place == place
  claim if self == :step and (is_damaged or stood) {
    garden.meddling.feet.any(foot => foot.place == place) != stood
  }

  if not @suits(garden, place) { return }
  match self {
    :hold | :thumb => {
      target = garden.hose.joints[place]
      heading = garden.hose.direction(place)
      garden.meddling.take_hold(Hand {
        id: hand_id,
        place,
        target,
        heading,
        is_thumbing: self == :thumb,
      })
    }
    :kink => garden.meddling.toggle_tie(Tie { place, is_clockwise: garden.hose.turn(place) > 0.0 })
    :step =>
      garden.meddling.toggle_foot(Foot { place, angle: angle_of(garden.hose.direction(place)) })
    :poke => garden.poke(place)
    :tape => garden.tape(place)
  }
}

// Where a press lands, and which tool acts on what. A press takes the first of the README's four
// steps that applies: the wheel, the thing that it's on, a thing that it just missed, and the
// nearest place.
import ./garden { Garden }
import ./geometry { Circle, Point, distance }
import ./outlines
import ./plumbing { Place, is_clear_of_brass, nozzle, section_count }
import ./things { Thing }
import ./tools { Tool }
import ./yard

// A press reaches the wheel from a little outside its rim.
const wheel: Circle = Circle { center: yard.spigot, radius: outlines.wheel_radius + 12.0 }

// How near to the hose a press has to be.
const reach = 55.0

// A tie or a foot needs this many sections between it and the next, or an end of the hose.
const elbow_room = 4

// Step 1. The wheel gives way only to the thing that shows at this spot.
pub fn works_wheel(tool: Tool, garden: Garden, spot: Point) -> Bool {
  if not wheel.contains(spot) { return false }
  on_top = things.all(garden).last_where(thing => thing.covers(garden.hose, spot)) else return true
  not goes_to(tool, on_top, :by_wheel)
}

// The place that the tool would be used on, if the wheel doesn't take the press.
pub fn place_near(tool: Tool, garden: Garden, spot: Point) -> Place? {
  pressed_on(tool, garden, spot)
    else just_missed(tool, garden, spot)
    else nearest_place(tool, garden, spot)
}

// Step 2. The tool passes through whatever it doesn't go to.
fn pressed_on(tool: Tool, garden: Garden, spot: Point) -> Place? {
  targets(tool, garden, :on).last_where(thing => thing.covers(garden.hose, spot))?.place()
}

// Step 3. The latest sandal or tie comes first, and then the nearest damage.
fn just_missed(tool: Tool, garden: Garden, spot: Point) -> Place? {
  near = targets(tool, garden, :near).filter(thing => thing.is_near(garden.hose, spot))
  if near.last_where(thing => not thing.is_damage()) is some(latest) { return latest.place() }
  near.map(Thing.place).sorted().min_by(place => distance(garden.hose.joints[place], spot))
}

// Step 4.
fn nearest_place(tool: Tool, garden: Garden, spot: Point) -> Place? {
  var nearest: Place? = none, shortest = reach
  for place in 0..section_count {
    gap = distance(garden.hose.joints[place], spot)
    if gap < shortest and suits(tool, garden, place) {
      nearest = place
      shortest = gap
    }
  }

  nearest
}

// The things that such a press could go to, from the bottom up.
fn targets(tool: Tool, garden: Garden, hit: Hit) -> List<Thing> {
  things.all(garden)
    .filter(thing => goes_to(tool, thing, hit) and suits(tool, garden, thing.place()))
}

// A press may be on a thing, on one that's within the wheel's reach, or just off one.
type Hit = on | by_wheel | near

// Whether a press with this tool goes to this thing. The pin does nothing to a pinhole or a split,
// but it stops there, so as not to burst what's beneath.
table goes_to(tool: Tool, thing: Thing, hit: Hit) -> Bool {
  :step                    | :sandal(_)                        | _                => true
  :kink                    | :tie(_)                           | _                => true
  :poke or :step           | :blister(_) or :wall(_, :patched) | _                => true
  :step                    | :wall(_, :split)                  | _                => true
  :thumb or :tape          | :wall(_, :split)                  | :on or :by_wheel => true
  :poke                    | :wall(_, :split)                  | :on or :near     => true
  :poke                    | :wall(_, :taped)                  | :on or :by_wheel => true
  :poke or :thumb or :tape | :wall(_, :holed)                  | :on              => true
  :thumb                   | :wall(_, :nozzle)                 | :on              => true
  _                        | _                                 | _                => false
}

// Whether the tool can be used on this place, by a press or by the keyboard.
pub fn suits(tool: Tool, garden: Garden, place: Place) -> Bool {
  if tool.is_held and garden.meddling.hands.any(hand => hand.place == place) { return false }
  match tool {
    :hold => true
    :kink => can_toggle(place, garden.meddling.ties.map(tie => tie.place))
    // Damage can be near a foot or the spigot, and a foot has to be able to reach it.
    :step => goes_to_wall_or_blister(tool, garden, place)
      or can_toggle(place, garden.meddling.feet.map(foot => foot.place))
    :poke => is_clear_of_brass(place)
    :thumb | :tape => goes_to_wall_or_blister(tool, garden, place)
  }
}

fn goes_to_wall_or_blister(tool: Tool, garden: Garden, place: Place) -> Bool {
  if goes_to(tool, :wall(place, garden.plumbing.sections[place].wall), :on) { return true }
  blister = garden.plumbing.blister else return false
  blister.place == place and goes_to(tool, :blister(blister), :on)
}

fn can_toggle(place: Place, taken: [Place]) -> Bool {
  has_room = elbow_room <= place <= nozzle - elbow_room
    and taken.all(other => (other - place).abs() > elbow_room)
  has_room or taken.has(place)
}

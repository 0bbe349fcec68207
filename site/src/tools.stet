// The things that a player can do to the hose, and where on it each one lands.
import ./garden { Garden }
import ./geometry { Point, distance }
import ./meddling { Hand }
import ./plumbing { Place, section_count }

// How near to the hose a press has to be.
const reach = 55.0

// A tool that `is_held` lasts only as long as the press.
pub table Tool | label: Str | is_held: Bool | hint: Str {
  hold         | "Hold"     | true          | "Drag the hose by any part. The further from the nozzle, the wilder it gets."
  poke         | "Poke"     | false         | "Press the hose to poke a pinhole. Every leak steals pressure from the rest."
  thumb        | "Thumb"    | true          | "Press and hold a leak to stop it, or the nozzle to make it fan out."
  tape         | "Tape"     | false         | "Press a pinhole to plug it with tape."
}

pub fn Tool.suits(self, garden: Garden, place: Place) -> Bool {
  wall = garden.plumbing.sections[place].wall
  match self {
    :hold => true
    :poke => wall != :nozzle
    :thumb => wall is :holed | :nozzle
    :tape => wall == :holed
  }
}

// The place that a press at this spot would act on.
pub fn Tool.place_near(self, garden: Garden, spot: Point) -> Place? {
  var nearest: Place? = none, shortest = reach
  for place in 0..section_count {
    gap = distance(garden.hose.joints[place], spot)
    if gap < shortest and @suits(garden, place) {
      nearest = place
      shortest = gap
    }
  }

  nearest
}

pub fn Tool.apply(self, edit garden: Garden, place: Place, hand_id: Int) {
  if not @suits(garden, place) { return }
  match self {
    :hold | :thumb => {
      target = garden.hose.joints[place]
      garden.meddling.take_hold(Hand { id: hand_id, place, target, is_thumbing: self == :thumb })
    }
    :poke => garden.plumbing.poke(place)
    :tape => garden.plumbing.tape(place)
  }
}

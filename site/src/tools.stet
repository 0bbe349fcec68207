// The things that a player can do to the hose, and where on it each one lands.
import ./garden { Garden }
import ./geometry { Point, angle_of, distance }
import ./meddling { Foot, Hand, Tie }
import ./plumbing { Place, nozzle, section_count }

// How near to the hose a press has to be.
const reach = 55.0

// A tie or a foot needs this many sections between it and the next, or an end of the hose.
const elbow_room = 4

// A tool that `is_held` lasts only as long as the press.
pub table Tool | label: Str | is_held: Bool | hint: Str {
  hold         | "Hold"     | true          | "Drag the hose by its neck to aim it, or from further back to let it whip."
  kink         | "Kink"     | false         | "Press the hose to tie a fold in it, and again to untie it. It kinks if the bend beats the pressure."
  step         | "Step"     | false         | "Press the hose to stand on it, and press the foot to lift it. You have two feet."
  poke         | "Poke"     | false         | "Press the hose to poke a pinhole. Every leak steals pressure from the rest."
  thumb        | "Thumb"    | true          | "Press and hold a leak to stop it, or the nozzle to make it fan out."
  tape         | "Tape"     | false         | "Press a pinhole to plug it with tape."
}

pub fn Tool.shortcut(self) -> Text { "{Int(self) + 1}" }

pub fn Tool.suits(self, garden: Garden, place: Place) -> Bool {
  wall = garden.plumbing.sections[place].wall
  if @is_held and garden.meddling.hands.any(hand => hand.place == place) { return false }
  match self {
    :hold => true
    :kink => can_toggle(place, garden.meddling.ties.map(tie => tie.place))
    :step => can_toggle(place, garden.meddling.feet.map(foot => foot.place))
    :poke => wall != :nozzle
    :thumb => wall is :holed | :nozzle
    :tape => wall == :holed
  }
}

fn can_toggle(place: Place, taken: [Place]) -> Bool {
  has_room = elbow_room <= place <= nozzle - elbow_room
    and taken.all(other => (other - place).abs() > elbow_room)
  has_room or taken.has(place)
}

// The place that a press at this spot would act on.
pub fn Tool.place_near(self, garden: Garden, spot: Point) -> Place? {
  var nearest: Place? = none, shortest = reach
  for place in 0..section_count {
    gap = distance(garden.hose.joints[place], spot)
    if gap < shortest and @suits(garden, place) {
      nearest = place
      shortest = gap
    }
  }

  nearest
}

pub fn Tool.apply(self, edit garden: Garden, place: Place, hand_id: Int) {
  if not @suits(garden, place) { return }
  match self {
    :hold | :thumb => {
      target = garden.hose.joints[place]
      heading = garden.hose.direction(place)
      garden.meddling.take_hold(Hand {
        id: hand_id,
        place,
        target,
        heading,
        is_thumbing: self == :thumb,
      })
    }
    :kink => garden.meddling.toggle_tie(Tie { place, is_clockwise: garden.hose.turn(place) > 0.0 })
    :step =>
      garden.meddling.toggle_foot(Foot { place, angle: angle_of(garden.hose.direction(place)) })
    :poke => garden.poke(place)
    :tape => garden.tape(place)
  }
}

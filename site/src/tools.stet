// The tools, and what each does to the hose. presses.stet says where each one lands.
import ./garden { Garden }
import ./geometry { angle_of }
import ./history { is_noted }
import ./meddling { Foot, Hand, Tie }
import ./plumbing { Place, differ_only_in_walls, is_poked, is_taped }
import ./presses

// A tool that `is_held` lasts only as long as the press.
pub table Tool | label: Str | is_held: Bool | hint: Str {
  hold         | "Hold"     | true          | "Drag the hose by its neck to aim it, or from further back to let it whip."
  kink         | "Kink"     | false         | "Press the hose to tie a fold in it, and again to untie it. It kinks if the bend beats the pressure."
  step         | "Step"     | false         | "Press the hose to stand on it, and press the foot to lift it. You have two feet."
  poke         | "Poke"     | false         | "Press the hose to poke a pinhole, or a big blister to burst it. Every leak steals pressure from the rest."
  thumb        | "Thumb"    | true          | "Press and hold a leak to stop it, or the nozzle or a split to make it fan out."
  tape         | "Tape"     | false         | "Press a pinhole to plug it, or a split to patch it once its pressure is off."
}

pub fn Tool.shortcut(self) -> Text { "{Int(self) + 1}" }

pub fn Tool.apply(self, edit garden: Garden, place: Place, hand_id: Int) {
  // No tool moves water, changes a kink or shifts the hose. That's left to the next tick.
  claim differ_only_in_walls(old garden.plumbing, garden.plumbing)
  claim identical(garden.hose, old garden.hose)

  // Only the pin splits the hose or ends a blister, and only tape mends it.
  spec was = old garden.plumbing
  claim match self {
    :poke if 1 <= place <= 58 => is_poked(was, garden.plumbing, place)
    :tape => is_taped(was, garden.plumbing, place)
    else => identical(garden.plumbing, was)
  }

  // Whichever tool it is, Undo is told of the press just if it made, taped or reopened a pinhole.
  claim is_noted(
    old garden.history,
    garden.history,
    place,
    was.sections[place].wall,
    garden.plumbing.sections[place].wall,
  )

  // No blister, split or patch is out of a foot's reach, and a foot can always be lifted.
  spec stood = (old garden.meddling.feet).any(foot => foot.place == place)
  spec is_damaged = was.sections[place].wall is :split | :patched or was.blister?.place == place
  claim if self == :step and (is_damaged or stood) {
    garden.meddling.feet.any(foot => foot.place == place) != stood
  }

  if not presses.suits(self, garden, place) { return }
  match self {
    :hold | :thumb => {
      target = garden.hose.joints[place]
      heading = garden.hose.direction(place)
      garden.meddling.take_hold(Hand {
        id: hand_id,
        place,
        target,
        heading,
        is_thumbing: self == :thumb,
      })
    }
    :kink => garden.meddling.toggle_tie(Tie { place, is_clockwise: garden.hose.turn(place) > 0.0 })
    :step =>
      garden.meddling.toggle_foot(Foot { place, angle: angle_of(garden.hose.direction(place)) })
    :poke => garden.poke(place)
    :tape => garden.tape(place)
  }
}

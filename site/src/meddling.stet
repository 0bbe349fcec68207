// What the player has on the hose.
import ./geometry { Point }
import ./hose { Fold, Pull }
import ./plumbing { Place }
import ./section { Degrees, Percent }
import ./yard

pub const sharpest_fold = 150
const fold_degrees_per_tick = 6
const squash_per_tick = 8
const foot_count = 2

// A hand swings round to face the way that it's moving, over about this distance.
const turning_distance = 45.0

// A hand's id is that of the pointer that moves it, so each finger on a touch screen has its own.
pub data Hand { id: Int, place: Place, target: Point, heading: Point, is_thumbing: Bool }

// A tie holds a fold in the hose. Whether that kinks it is up to the pressure.
pub data Tie { place: Place, is_clockwise: Bool, degrees: Int = 0 }

pub data Foot { place: Place, angle: F64, squash: Percent = 0 }

pub type Meddling {
  pub readonly hands: List<Hand> = [],
  pub readonly ties: List<Tie> = [],
  pub readonly feet: List<Foot> = [],
  // The angle that all the ties are drawn to.
  pub fold: Degrees = sharpest_fold,
}
  // There are two feet, and one never stands on the other.
  claim @feet.size <= 2
  claim every later in 0..@feet.size {
    every earlier in 0..later { @feet[earlier].place != @feet[later].place }
  }

pub fn Meddling.new() -> Meddling { Meddling {} }

pub fn Meddling.hand(self, id: Int) -> Hand? { @hands.first_where(hand => hand.id == id) }

pub fn Meddling.take_hold(edit self, hand: Hand) {
  @let_go(hand.id)
  @hands.push(hand)
}

pub fn Meddling.move_hand(edit self, id: Int, target: Point) {
  for edit hand in @hands {
    if hand.id != id { continue }
    reachable = yard.onto_patio(target, hose.radius)
    hand.heading =
      (hand.heading * turning_distance + reachable - hand.target).normalize() else hand.heading
    hand.target = reachable
  }
}

pub fn Meddling.let_go(edit self, id: Int) { @hands.retain(hand => hand.id != id) }
pub fn Meddling.let_all_go(edit self) { @hands.clear() }

pub fn Meddling.is_thumbed(self, place: Place) -> Bool {
  @hands.any(hand => hand.is_thumbing and hand.place == place)
}

pub fn Meddling.pulls(self) -> List<Pull> {
  @hands.map(hand => Pull { place: hand.place, target: hand.target, heading: hand.heading })
}

pub fn Meddling.is_tied(self, place: Place) -> Bool { @ties.any(tie => tie.place == place) }

pub fn Meddling.toggle_tie(edit self, tie: Tie) {
  match @ties.find_where(other => other.place == tie.place) {
    some(at) => _ = @ties.remove(at)
    none => @ties.push(tie)
  }
}

// With both feet down, the one that has stood longer takes the step.
pub fn Meddling.toggle_foot(edit self, foot: Foot) {
  match @feet.find_where(other => other.place == foot.place) {
    some(at) => _ = @feet.remove(at)
    none => @feet.push(foot)
  }

  if @feet.size > foot_count { _ = @feet.remove(0) }
}

// Ties tighten and feet come down gradually, so that the choking can be seen.
pub fn Meddling.tick(edit self) {
  claim identical(@hands, old @hands) and @feet.size == old @feet.size

  // A foot stays where it is, and presses harder until it's planted.
  claim every i, was in old @feet {
    @feet[i].place == was.place and (@feet[i].squash > was.squash or @feet[i].squash == 100)
  }

  for edit tie in @ties {
    tie.degrees += (@fold - tie.degrees).clamp(-fold_degrees_per_tick, fold_degrees_per_tick)
  }

  for edit foot in @feet { foot.squash = min(foot.squash + squash_per_tick, 100) }
}

pub fn Meddling.squash(self, place: Place) -> Percent {
  claim every foot in @feet {
    if foot.place == place { result == foot.squash }
  }

  claim result == 0 or @feet.any(foot => foot.place == place)

  @feet.first_where(foot => foot.place == place)?.squash else 0
}

pub fn Meddling.folds(self) -> List<Fold> {
  @ties.map(tie => {
    radians = F64(tie.degrees).to_radians()
    Fold { place: tie.place, radians: if tie.is_clockwise { radians } else { -radians } }
  })
}

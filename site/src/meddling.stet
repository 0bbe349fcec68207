// What the player has on the hose.
import ./geometry { Point }
import ./hose { Pull }
import ./plumbing { Place }
import ./yard

// A hand's id is that of the pointer that moves it, so each finger on a touch screen has its own.
pub data Hand { id: Int, place: Place, target: Point, is_thumbing: Bool }

pub type Meddling { pub readonly hands: List<Hand> = [] }

pub fn Meddling.new() -> Meddling { Meddling {} }

pub fn Meddling.hand(self, id: Int) -> Hand? { @hands.first_where(hand => hand.id == id) }

pub fn Meddling.take_hold(edit self, hand: Hand) {
  @let_go(hand.id)
  @hands.push(hand)
}

pub fn Meddling.move_hand(edit self, id: Int, target: Point) {
  for edit hand in @hands {
    if hand.id == id { hand.target = yard.onto_patio(target, hose.radius) }
  }
}

pub fn Meddling.let_go(edit self, id: Int) { @hands.retain(hand => hand.id != id) }
pub fn Meddling.let_all_go(edit self) { @hands.clear() }

pub fn Meddling.is_thumbed(self, place: Place) -> Bool {
  @hands.any(hand => hand.is_thumbing and hand.place == place)
}

pub fn Meddling.pulls(self) -> List<Pull> {
  @hands.map(hand => Pull { place: hand.place, target: hand.target })
}

// The pokes and pieces of tape that Undo can take back.
import ./plumbing { Place, Plumbing }
import ./section { Section, Wall }

// One use of the pin or the tape, with the wall that it found and the wall that it left.
pub data Press { place: Place, found: Wall, left: Wall }

// Uses the pin or the tape on this place, and adds that to the history if it can be undone.
pub fn press_and_note(
  act: fn(edit Plumbing, Place),
  place: Place,
  edit water: Plumbing,
  edit history: List<Press>,
) {
  found = water.sections[place].wall
  act(edit water, place)
  press = Press { place, found, left: water.sections[place].wall }
  if press.can_be_undone() { history.push(press) }
}

// Only a blister or the pin may split the hose, and only tape may mend it. So a press that left a
// split or a patch is for good.
fn Press.can_be_undone(self) -> Bool { @left != @found and @left is :holed | :taped }

// The presses that count, in the README's words and not the code's: a new pinhole, tape over one,
// and the pin through that tape.
pub spec fn counts(found: Wall, left: Wall) -> Bool {
  (found, left) is (:sound, :holed) | (:holed, :taped) | (:taped, :holed)
}

// Whether a press that took this place from one wall to another was noted, if it counts.
pub spec fn is_noted(
  before: [Press],
  after: [Press],
  place: Place,
  found: Wall,
  left: Wall,
) -> Bool {
  after == if counts(found, left) { before + [Press { place, found, left }] } else { before }
}

// Whether nothing has disturbed these presses. Each left the wall that the next one at its place
// found, or else the wall that's there now.
pub spec fn leads_to(history: [Press], sections: [Section]) -> Bool {
  every i, press in history {
    is_last = every j in i + 1..history.size { history[j].place != press.place }
    counts(press.found, press.left)
      and (not is_last or sections[press.place].wall == press.left)
      and every j in i + 1..history.size {
        is_next = every k in i + 1..j { history[k].place != press.place }
        if history[j].place == press.place and is_next { history[j].found == press.left }
      }
  }
}

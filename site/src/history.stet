// The pokes and pieces of tape that Undo can take back.
import ./plumbing { Place }
import ./section { Wall }

// One use of the pin or the tape, with the wall that it found and the wall that it left.
pub data Press { place: Place, found: Wall, left: Wall }

// Only a blister or the pin may split the hose, and only tape may mend it. So a press that left a
// split or a patch is for good.
pub fn Press.can_be_undone(self) -> Bool { @left != @found and @left is :holed | :taped }

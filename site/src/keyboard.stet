// Plays from the keyboard. The arrows pick a place on the hose, and Space uses the tool there.
import widgets/shortcuts { Command }
import ./geometry { Point, point }
import ./play
import ./plumbing { Place, nozzle, section_count }
import ./presses
import ./tools { Tool }

// Browsers never give a pointer this id.
const hand_id = -2

const hand_stride = 24.0

type Shortcut = choose(Tool) | undo

const commands: List<Command<Shortcut>> = Tool.all.map(tool => Command {
  id: Shortcut.choose(tool),
  label: tool.label,
  keys: tool.shortcut(),
}) + [Command { id: Shortcut.undo, label: "Undo", keys: "mod+z" }]

var listener = shortcuts.Listener()

// There's no cursor until a key is pressed on the canvas.
pub var cursor: Place? = none

pub fn press_anywhere(event: KeyEvent) {
  match @listener.press(event, commands) {
    some(:choose(tool)) => play.choose(tool)
    some(:undo) => play.undo()
    none => {}
  }
}

pub fn press_on_canvas(event: KeyEvent) {
  if event.ctrl or event.alt or event.meta { return }
  match event.key {
    "ArrowLeft" => steer(point(-1.0, 0.0))
    "ArrowRight" => steer(point(1.0, 0.0))
    "ArrowUp" => steer(point(0.0, -1.0))
    "ArrowDown" => steer(point(0.0, 1.0))
    " " | "Enter" => if not event.repeat { act() }
    else => return
  }

  event.prevent_default()
}

pub fn leave() {
  play.let_go(hand_id)
  @cursor = none
}

fn steer(direction: Point) {
  if play.scene.meddling.hand(hand_id) is some(hand) {
    play.move_hand(hand_id, hand.target + play.framing.to_yard_direction(direction) * hand_stride)
  } else {
    @cursor = next_place(direction) else place_in_use()
  }
}

// Right and Down go toward the nozzle. The cursor skips the places where the tool would do nothing.
fn next_place(direction: Point) -> Place? {
  here = place_in_use()
  var places = List<Place>()
  for place in 0..section_count {
    if presses.suits(play.tool, play.scene, place) { places.push(place) }
  }

  if direction.x + direction.y > 0.0 {
    places.first_where(place => place > here)
  } else {
    places.last_where(place => place < here)
  }
}

fn act() {
  @cursor = place_in_use()
  if play.scene.meddling.hand(hand_id) is none {
    play.use_tool(hand_id, place_in_use())
  } else {
    play.let_go(hand_id)
  }
}

fn place_in_use() -> Place { @cursor else (nozzle / 2) }

// The state of the page, and all that can be done to it.
import ./camera { Camera }
import ./dares { Dares }
import ./garden { Garden }
import ./geometry { Point }
import ./plumbing { Place, ticks_per_second }
import ./presses
import ./section { Degrees, Percent }
import ./tools { Tool }
import ./yard

// A hidden tab gets no frames, so a long gap counts as a short one.
const longest_frame_seconds = 0.1

const slow_motion_pace = 0.4

const undo_ring_time = 1s

pub var scene = Garden()
pub var progress = Dares()
pub var framing = Camera { width: yard.width, height: yard.height }
pub var tool = Tool.hold
pub var is_slow = false
pub var has_turned_spigot = false

// Where the last tool was used, if that was tape which didn't stick.
var failed_tape: Place? = none

// A split that tape has just failed to stick to, for as long as it would fail again.
pub live refused = if @failed_tape is some(place) and @scene.plumbing.refuses_tape(place) {
  place
} else {
  none
}

pub live can_undo = not @scene.history.is_empty()

// The places that Undo has just changed, with the latest last.
pub var undone = List<Place>()

// The part of a tick that the frames so far have left over.
var ticks_owed = 0.0

// Hands that missed the hose. Each stays open, and catches it if it comes by.
var open_hands = Map<Int, Point>()

pub fn advance(seconds: F64) {
  pace = if @is_slow { slow_motion_pace } else { 1.0 }
  @ticks_owed += pace * min(seconds, longest_frame_seconds) * F64(ticks_per_second)

  // Rounding to the nearest tick keeps a screen that runs at the tick rate from stuttering.
  while @ticks_owed >= 0.5 {
    for id, spot in copy @open_hands { reach(id, spot) }
    @scene.tick()
    @progress.watch(@scene)
    @ticks_owed -= 1.0
  }
}

pub fn toggle_slow_motion() { @is_slow = not @is_slow }

pub action undo() {
  overlap if running

  place = @scene.undo() else return
  @undone.push(place)
  await sleep(undo_ring_time)
  _ = @undone.remove(0)
}

pub fn start_over() {
  undo.stop()
  @undone.clear()
  @scene = Garden()
  @progress = Dares()
  @has_turned_spigot = false
  choose(:hold)
}

pub fn set_framing(camera: Camera) { @framing = camera }

pub fn set_spigot(opening: Percent) {
  @scene.spigot = opening
  @has_turned_spigot = true
}

pub fn nudge_spigot() {
  set_spigot(match @scene.spigot {
    0..=59 => 60
    100 => 0
    else => 100
  })
}

pub fn set_fold(fold: Degrees) { @scene.meddling.fold = fold }

pub fn choose(chosen: Tool) {
  @tool = chosen
  @failed_tape = none
  @open_hands.clear()
}

pub fn use_tool(id: Int, place: Place) {
  @progress.watch_tool(@tool, @scene, place)
  @tool.apply(edit @scene, place, id)
  @failed_tape = if @tool == :tape and @scene.plumbing.refuses_tape(place) { place } else { none }
}

// Uses the tool on whatever part of the hose is near this spot.
pub fn reach(id: Int, spot: Point) {
  if presses.place_near(@tool, @scene, spot) is some(place) {
    _ = @open_hands.swap_remove(id)
    use_tool(id, place)
    @scene.meddling.move_hand(id, spot)
  } else if @tool.is_held {
    @open_hands[id] = spot
  }
}

pub fn move_hand(id: Int, spot: Point) {
  if @open_hands.has(id) { reach(id, spot) } else { @scene.meddling.move_hand(id, spot) }
}

pub fn let_go(id: Int) {
  _ = @open_hands.swap_remove(id)
  @scene.meddling.let_go(id)
}

pub fn let_all_go() {
  @open_hands.clear()
  @scene.meddling.let_all_go()
}

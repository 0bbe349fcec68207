// Turns what a mouse or some fingers do on the canvas into play.
import math { tau }
import ./camera { Camera }
import ./geometry { Point, distance, point, turn_between }
import ./play
import ./presses
import ./yard

// A press on the wheel that strays less than this is a click. It's in CSS pixels, since a finger
// is no steadier on a small screen.
const click_slop = 10.0

// `opening` keeps the fractions that the spigot rounds off, so that a slow turn still adds up.
type WheelGrip = pressed(at: Point) | turning(at: Point, opening: F64)

var wheel_grips = Map<Int, WheelGrip>()

// Where the mouse is, while it's over the canvas with no button down.
pub var hover: Point? = none

pub live is_over_wheel = @hover is some(spot) and presses.works_wheel(play.tool, play.scene, spot)

pub fn press(event: PointerEvent) {
  if event.button != 0 { return }
  spot = spot_of(event)
  @hover = none
  if presses.works_wheel(play.tool, play.scene, spot) {
    @wheel_grips[event.id] = :pressed(spot)
  } else {
    play.reach(event.id, spot)
  }
}

pub fn move(event: PointerEvent) {
  spot = spot_of(event)
  if not event.touch and event.pressure == 0.0 { @hover = spot }
  match @wheel_grips.get(event.id) {
    none => play.move_hand(event.id, spot)
    some(:pressed(at)) if distance(at, spot) * camera_of(event).scale() < click_slop => {}
    some(:pressed(at)) => turn_wheel(event.id, at, spot, F64(play.scene.spigot))
    some(:turning(at, opening)) => turn_wheel(event.id, at, spot, opening)
  }
}

pub fn lift(event: PointerEvent) {
  if @wheel_grips.get(event.id) is some(:pressed(_)) { play.nudge_spigot() }
  cancel(event)
}

pub fn cancel(event: PointerEvent) {
  _ = @wheel_grips.swap_remove(event.id)
  play.let_go(event.id)
}

pub fn leave() { @hover = none }

// A button that's let go in another window may never be reported.
task let_go_on_blur {
  loop {
    await Window.wait_for(["blur"])
    @wheel_grips.clear()
    play.let_all_go()
  }
}

// It opens counterclockwise, as a real spigot does.
fn turn_wheel(id: Int, from: Point, to: Point, opening: F64) {
  turn = turn_between(from - yard.spigot, to - yard.spigot)
  turned = (opening - 100.0 * turn / tau).clamp(0.0, 100.0)
  @wheel_grips[id] = :turning(to, turned)
  play.set_spigot(turned.round().to_int_clamped(0, 100))
}

fn camera_of(event: PointerEvent) -> Camera { Camera { width: event.width, height: event.height } }

fn spot_of(event: PointerEvent) -> Point { camera_of(event).to_yard(point(event.x, event.y)) }

// Puts the drawings together, from the ground up.
import browser
import ../camera { Camera }
import ../captions { Caption }
import ../garden { Garden }
import ../geometry { Circle, Point, point }
import ../plumbing { Place }
import ../things
import ./fur
import ./labels
import ./pen { Pen, is_wiped, spare_pen }
import ./pots
import ./props
import ./rubber
import ./scenery
import ./water

// A canvas of one size, with the layers that are kept from frame to frame.
pub type Picture { pen: Pen, camera: Camera, pixel_ratio: F64, ground: Pen, stains: water.Stains }

pub fn Picture.new(pen: Pen, camera: Camera, pixel_ratio: F64) -> Picture {
  width = (camera.width * pixel_ratio).round().to_int_clamped(low: 1)
  height = (camera.height * pixel_ratio).round().to_int_clamped(low: 1)
  pen.canvas.width = width
  pen.canvas.height = height
  picture = Picture {
    pen,
    camera,
    pixel_ratio,
    ground: spare_pen(width, height),
    stains: water.Stains(),
  }

  picture.use_yard_units(picture.ground)
  scenery.paint_scenery(picture.ground)
  picture
}

// The ground is painted only once, so a picture that has lost it is no more use.
pub fn Picture.is_usable(self, camera: Camera, pixel_ratio: F64) -> Bool {
  @camera == camera and @pixel_ratio == pixel_ratio and not is_wiped(@ground)
}

// The places that are ringed. The mouse and the keyboard each have one, since either may be the
// next to act.
pub data Rings { mouse: Place?, keyboard: Place?, undone: List<Place> }

pub fn Picture.paint(self, garden: Garden, rings: Rings, captions: [Caption]) {
  joints = garden.hose.joints
  @pen.reset_transform()
  @pen.draw_image(@ground.canvas, 0, 0)
  @use_yard_units(@pen)
  @stains.paint(@pen, garden.wetness)
  rubber.paint_hose(@pen, garden.hose, garden.plumbing)
  props.paint_things(@pen, garden.hose, things.under_pots_and_cat(garden))
  pots.paint_pots(@pen, garden.flowers)
  fur.paint_cat(@pen, garden.cat)
  props.paint_things(@pen, garden.hose, things.over_pots_and_cat(garden))
  props.paint_hands(@pen, garden.hose, garden.meddling.hands)
  for cursor in [rings.mouse, rings.keyboard] {
    if cursor is some(place) { props.paint_cursor_ring(@pen, joints[place]) }
  }

  water.paint_spray(@pen, garden.spray.drops, @camera.up())
  for place in rings.undone { props.paint_undo_ring(@pen, joints[place]) }
  @pen.set_transform(@pixel_ratio, 0, 0, @pixel_ratio, 0, 0)
  labels.paint_captions(@pen, @camera, captions, rings.to_keep_in_sight(joints))
}

// The pointer shows where the mouse is, so labels needn't run away from its ring.
fn Rings.to_keep_in_sight(self, joints: [Point]) -> List<Circle> {
  var circles =
    @undone.map(place => Circle { center: joints[place], radius: props.undo_ring_reach })
  if @keyboard is some(place) {
    circles.push(Circle { center: joints[place], radius: props.cursor_ring_reach })
  }

  circles
}

fn Picture.use_yard_units(self, pen: Pen) {
  origin = @camera.to_screen(point(0.0, 0.0)) * @pixel_ratio
  scale = @camera.scale() * @pixel_ratio
  pen.set_transform(scale, 0, 0, scale, origin.x, origin.y)
  pen.rotate(@camera.angle())
}

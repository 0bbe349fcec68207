// Finds room on the screen for the captions. Everything here is in CSS pixels.
import ./camera { Camera, lift }
import ./captions { Caption }
import ./geometry { Circle, Point, point }
import ./outlines
import ./yard

// The room that a label leaves between itself and what it steps aside for.
const gap = 3.0

// Where a label tries next, if it can't be over its place. Up the screen is -1.
const sides: List<Point> = [
  point(0.0, -1.0), point(0.0, 1.0), point(1.0, 0.0), point(-1.0, 0.0), point(1.0, -1.0),
  point(-1.0, -1.0), point(1.0, 1.0), point(-1.0, 1.0),
]

// How much further out it goes, each time that it has tried all the sides.
const detours: List<F64> = [0.0, 15.0, 30.0, 50.0, 75.0, 100.0]

pub data Area { center: Point, half_size: Point }

pub data Label { caption: Caption, area: Area }

// No label covers the wheel, a ring, its own place, another label, or any captioned place but a
// leak's. One that finds no room is left out. `size_of` measures the label for a text.
pub fn labels_for(
  captions: [Caption],
  camera: Camera,
  size_of: fn(Str) -> Point,
  rings: [Circle] = [],
) -> List<Label> {
  var taken: List<Area> = [area_round(yard.spigot, outlines.wheel_radius, camera)]
  for ring in rings { taken.push(area_round(ring.center, ring.radius, camera)) }
  for caption in captions {
    if caption.kind != :leak { taken.push(area_round(caption.spot, caption.radius, camera)) }
  }

  var labels = List<Label>()
  for caption in captions {
    wanted = area_over(caption, size_of(caption.text) / 2.0, camera)

    // There can be dozens of leaks, and their labels would fill the patio if they all moved over.
    is_crowded = labels.any(other => other.caption.kind == :leak and other.area.overlaps(wanted))
    if caption.kind == :leak and is_crowded { continue }
    place = area_round(caption.spot, caption.radius, camera)
    area = choices(wanted, place, camera).first_where(choice => choice.is_clear_of(place, taken))
      else continue
    taken.push(area)
    labels.push(Label { caption, area })
  }

  labels
}

fn area_round(spot: Point, radius: F64, camera: Camera) -> Area {
  Area { center: camera.to_screen(spot), half_size: point(radius, radius) * camera.scale() }
}

fn area_over(caption: Caption, half_size: Point, camera: Camera) -> Area {
  crest = camera.to_screen(caption.spot + camera.up() * (lift * caption.height))
  on_screen(crest - point(0.0, half_size.y + 8.0), half_size, camera)
}

fn choices(wanted: Area, place: Area, camera: Camera) -> List<Area> {
  var all: List<Area> = [wanted]
  for detour in detours {
    reach = place.half_size + wanted.half_size + point(gap + detour, gap + detour)
    for side in sides {
      all.push(on_screen(place.center + side.times(reach), wanted.half_size, camera))
    }
  }

  all
}

fn on_screen(center: Point, half_size: Point, camera: Camera) -> Area {
  inset = half_size + point(4.0, 4.0)
  Area { center: center.max(inset).min(point(camera.width, camera.height) - inset), half_size }
}

fn Area.is_clear_of(self, place: Area, taken: [Area]) -> Bool {
  not @overlaps(place) and not taken.any(other => @overlaps(other))
}

fn Area.overlaps(self, other: Area) -> Bool {
  between = (@center - other.center).abs() - @half_size - other.half_size
  between.x < 0.0 and between.y < 0.0
}

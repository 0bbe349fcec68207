import ./garden { Garden }
import ./geometry { toward }
import ./helpers { run }
import ./tools { Tool }

// The canvas in windows of 844 by 390, 844 by 520, 320 by 640, 320 by 568 and 1280 by 800.
const screens: List<Camera> = [
  Camera { width: 556.0, height: 390.0 },
  Camera { width: 844.0, height: 288.0 },
  Camera { width: 320.0, height: 408.0 },
  Camera { width: 320.0, height: 336.0 },
  Camera { width: 960.0, height: 720.0 },
]

// A little more than the page's font takes.
fn roomy_size(text: Str) -> Point {
  longest = text.lines().map(line => line.char_count()).max() else panic("a label has a line")
  point(18.0 + 7.8 * F64(longest), 6.0 + 16.0 * F64(text.lines().size))
}

// Whether any label is over the middle or the rim of a circle in the yard.
fn is_hidden(spot: Point, radius: F64, labels: [Label], camera: Camera) -> Bool {
  spots = [spot] + List.filled_by(16, i => spot + toward(0.4 * F64(i)) * radius)
  labels.any(label => spots.any(each => {
    offset = (camera.to_screen(each) - label.area.center).abs()
    offset.x < label.area.half_size.x and offset.y < label.area.half_size.y
  }))
}

fn is_on_screen(area: Area, camera: Camera) -> Bool {
  area.half_size.x <= area.center.x <= camera.width - area.half_size.x
    and area.half_size.y <= area.center.y <= camera.height - area.half_size.y
}

test "anywhere on any screen, a kink's label is shown, and leaves the wheel and the kink in view" {
  camera = screens[each(0..screens.size)]
  text = "Kinked: 100% shut, bent 150°\npressure holds 119°"
  for x in 41..=959 by 17 {
    for y in 41..=659 by 17 {
      spot = point(F64(x), F64(y))
      caption = Caption { text, kind: :alarm, spot, radius: 18.0, height: 30.0 }
      labels = labels_for([caption], camera, roomy_size)
      expect labels.size == 1 and is_on_screen(labels[0].area, camera)
      expect not is_hidden(spot, 17.0, labels, camera)
      expect not is_hidden(yard.spigot, 33.0, labels, camera)
    }
  }
}

test "wherever Undo's ring is beside a kink, the kink's label is still shown, and clear of it" {
  camera = screens[each(0..screens.size)]
  text = "Kinked: 100% shut, bent 150°\npressure holds 119°"
  for x in 83..=917 by 49 {
    for y in 83..=617 by 41 {
      for eighth in 0..8 {
        spot = point(F64(x), F64(y))
        ring = Circle { center: spot + toward(0.8 * F64(eighth)) * 90.0, radius: 35.5 }
        caption = Caption { text, kind: :alarm, spot, radius: 18.0, height: 30.0 }
        labels = labels_for([caption], camera, roomy_size, rings: [ring])
        expect labels.size == 1 and not is_hidden(ring.center, 35.0, labels, camera)
      }
    }
  }
}

test "a leak's label stays over its crest, where there's room" {
  spot = point(500.0, 350.0)
  caption = Caption { text: "1.0 m", kind: :leak, spot, radius: 5.0, height: 150.0 }
  labels = labels_for([caption], Camera { width: 1000.0, height: 700.0 }, roomy_size)
  expect labels.map(label => label.area.center) == [point(500.0, 350.0 - 75.0 - 19.0)]
}

test "on a thrashing hose full of ties and leaks, no label hides the wheel, a tie or its own leak" {
  var garden = Garden()
  garden.spigot = 100
  garden.meddling.fold = each(35, 150)
  for place in [4, 20, 25, 50] { Tool.kink.apply(edit garden, place, 1) }

  for place in [1, 2, 3, 19, 35, 58] { Tool.poke.apply(edit garden, place, 1) }

  for _ in 0..8 {
    run(edit garden, 1)
    for camera in screens {
      labels = labels_for(captions.captions(garden), camera, roomy_size)
      expect labels.size >= 3 and not is_hidden(yard.spigot, 33.0, labels, camera)
      for tie in garden.meddling.ties {
        expect not is_hidden(garden.hose.joints[tie.place], 15.0, labels, camera)
      }

      for i, label in labels {
        expect not is_hidden(label.caption.spot, 4.5, [label], camera)
        expect labels[..i].all(other => not other.area.overlaps(label.area))
      }
    }
  }
}

test "wherever a kink and its blister lie, both are labeled, and they and the wheel stay in view" {
  camera = screens[each(0..screens.size)]
  var garden = Garden()
  garden.spigot = 100
  Tool.kink.apply(edit garden, 33, 1)
  run(edit garden, 3)
  [blister, kink, ..] = captions.captions(garden) else panic("both have captions")
  for x in 83..=917 by 49 {
    for y in 83..=617 by 41 {
      for eighth in 0..8 {
        spot = point(F64(x), F64(y))
        behind = spot + toward(0.8 * F64(eighth)) * 42.0
        moved = [Caption { ..blister, spot: behind }, Caption { ..kink, spot }]
        labels = labels_for(moved, camera, roomy_size)
        expect labels.size == 2 and not is_hidden(yard.spigot, 33.0, labels, camera)
        expect not is_hidden(spot, 17.0, labels, camera)
        expect not is_hidden(behind, 24.0, labels, camera)
      }
    }
  }
}

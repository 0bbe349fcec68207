// Where a press lands among the things on the hose, as the page draws them.
import test_tabs { TestColor, css }
import ./camera { Camera }
import ./garden { Garden }
import ./geometry { Point, distance, point }
import ./helpers {
  Twins, canvas, click_at, color_of, is_skin, laptop, leaks_at, splits_at, wall_at,
}
import ./plumbing { Place, section_count }
import ./tools { Tool }
import ./yard

with test_tabs

// There's a foot on 40, and the tape on 37 lies over one end of a patch at 36.
fn tape_over_patch() -> Twins {
  var twins = Twins()
  twins.block(40, 2s)
  twins.press(:poke, 37)
  twins.wait(5s)
  twins.turn(0)
  twins.press(:poke, 36)
  twins.wait(1s)
  for place in [36, 37] { twins.press(:tape, place) }

  twins
}

test "a pin on a strip of tape goes through that, and not through the patch beneath it" {
  set_time_limit(120s)
  twins = tape_over_patch()
  (tab, joints) = (twins.tab, twins.garden.hose.joints)
  expect leaks_at(tab, [12]) and splits_at(tab, [])
  tab.click("Poke")

  // The second press lands on the pinhole that the first has opened.
  for _ in 0..2 {
    click_at(tab, joints[37])
    expect leaks_at(tab, [12, 37]) and splits_at(tab, [])
  }

  tab.click("Undo")
  expect leaks_at(tab, [12])
  click_at(tab, joints[36].mix(joints[35], 0.5))
  expect leaks_at(tab, [12]) and splits_at(tab, [36])
}

// The spigot is shut, and there's a foot on 40, with its toes over the wheel.
fn sandal_by_wheel() -> Twins {
  var twins = Twins()
  twins.turn(0)
  twins.wait(1s)
  twins.drag(40, [(point(290.0, 560.0), 1s), (point(67.0, 418.0), 2s)])
  twins.press(:step, 40)
  twins.wait(500ms)
  twins
}

test "Step lifts a foot that's by the wheel and leaves the spigot alone, and then works the wheel" {
  set_time_limit(120s)
  var twins = sandal_by_wheel()
  twins.turn(60)
  twins.wait(500ms)
  (tab, skin) = (twins.tab, laptop.to_yard(point(84.0, 388.0)))
  expect is_skin(color_of(tab, skin)) and tab.has_text(css(".summary"), "A foot blocks the hose")
  click_at(tab, skin)
  twins.wait(200ms)
  expect tab.value("Spigot") == "60" and tab.count(css(".chart .blister")) == 0
  expect not tab.has_text(css(".summary"), "A foot blocks the hose")
  click_at(tab, yard.spigot)
  expect tab.value("Spigot") == "100"
}

type Sight = sandal | tie | blister | split | patch | tape | pinhole

// What a pixel shows, by the colors that only one thing is drawn in.
fn sight_of(color: TestColor) -> Sight? {
  match (color.r, color.g, color.b) {
    (23, 98, 138) | (55, 176, 216) | (233, 174, 131) => :sandal
    (61, 36, 112) | (166, 131, 240) | (213, 195, 250) => :tie
    (110, 16, 32) => :blister
    (r, g, b) if r > 240 and b > g + 40 => :blister
    (92, 20, 16) | (255, 217, 196) => :split
    (38, 40, 43) => :patch
    (86, 94, 102) | (195, 202, 209) => :tape
    // This is tape under a blister's glow.
    (230..=232, 208..=210, 83..=85) => :tape
    (217, 243, 255) => :pinhole
    else => none
  }
}

fn is_at(sight: Sight, garden: Garden, place: Place) -> Bool {
  match sight {
    :sandal => garden.meddling.feet.any(foot => foot.place == place)
    :tie => garden.meddling.is_tied(place)
    :blister => garden.plumbing.blister?.place == place
    :split => wall_at(garden, place) == :split
    :patch => wall_at(garden, place) == :patched
    :tape => wall_at(garden, place) == :taped
    :pinhole => wall_at(garden, place) == :holed
  }
}

// The tools that have to land on what they're pressed on.
fn tools_for(sight: Sight) -> List<Tool> {
  match sight {
    :sandal => [:step]
    :tie => [:kink]
    :blister => [:poke, :step]
    :split => [:poke, :step, :thumb, :tape]
    :patch | :tape => [:poke]
    :pinhole => [:poke, :thumb, :tape]
  }
}

// Reads a grid of the canvas's pixels, out to this far from a spot in the yard.
fn sights_round(edit twins: Twins, middle: Point, reach: F64) -> List<(Point, Sight?)> {
  // At twice the size, even a thin rim has pixels of its own color.
  twins.tab.resize(2320, 1480)
  twins.tab.hover("Start over")
  twins.wait(100ms)
  camera = Camera { width: 2000.0, height: 1400.0 }
  var sights = List<(Point, Sight?)>()
  for row in -15..=15 {
    for column in -15..=15 {
      pixel = camera.to_screen(middle + point(F64(column), F64(row)) * (reach / 15.0))
        .map(x => x.floor() + 0.5)
      color = twins.tab.color_at(canvas, pixel.x, pixel.y)
      sights.push((camera.to_yard(pixel), sight_of(color)))
    }
  }

  sights
}

// Checks a press on each pixel near this place. The scene mustn't have two things of a kind there.
fn expect_true_presses(take twins: Twins, middle: Place, reach: F64, in_sight: [Sight]) {
  sights = sights_round(edit twins, copy twins.garden.hose.joints[middle], reach)
  garden = twins.garden
  for sight in in_sight {
    spots = sights.filter(((_, shown)) => shown == sight).map(((spot, _)) => spot)
    expect spots.size >= 5
    place = List
      .filled_by(section_count, at => Place(at))
      .filter(at => is_at(sight, garden, at))
      .min_by(at => (at - middle).abs())
    for tool in tools_for(sight) {
      for spot in spots {
        expect (tool, sight, tool.place_near(garden, spot)) == (tool, sight, place)
      }
    }
  }
}

test "a press goes to what shows, where tape or a pinhole lies over a patch or a split" {
  set_time_limit(120s)
  var twins = tape_over_patch()
  is_poked = each(false, true)
  if is_poked {
    for place in [37, 36] { twins.press(:poke, place) }
  }

  expect_true_presses(twins, 36, 26.0, if is_poked { [:split, :pinhole] } else { [:patch, :tape] })
}

test "a press goes to what shows, where a patch lies over tape" {
  set_time_limit(120s)
  var twins = Twins()
  for tool in [Tool.poke, Tool.tape] { twins.press(tool, 36) }

  twins.block(40, 4500ms)
  twins.turn(0)
  twins.wait(100ms)
  for tool in [Tool.poke, Tool.tape] { twins.press(tool, 37) }

  expect_true_presses(twins, 37, 26.0, [:patch, :tape])
}

test "a press goes to what shows, where a big blister lies over tape and a sandal" {
  set_time_limit(120s)
  var twins = Twins()
  for tool in [Tool.poke, Tool.tape] { twins.press(tool, 35) }

  twins.block(40, 7500ms)
  expect_true_presses(twins, 38, 60.0, [:blister, :tape, :sandal])
}

test "a press goes to what shows, where a split has writhed over a sandal" {
  set_time_limit(120s)
  var twins = Twins()
  twins.block(40, 11600ms)
  twins.turn(0)
  twins.wait(2s)
  expect_true_presses(twins, 37, 30.0, [:split, :sandal])
}

test "a press goes to what shows, where tape lies over the blister behind a tie" {
  set_time_limit(120s)
  var twins = Twins()
  for tool in [Tool.poke, Tool.tape] { twins.press(tool, 29) }

  twins.press(:kink, 33)
  twins.wait(1s)
  twins.turn(100)
  twins.wait(4s)
  expect_true_presses(twins, 31, 36.0, [:blister, :tape, :tie])
}

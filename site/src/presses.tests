import test_tabs { TestColor, css }
import ./camera { Camera }
import ./garden { first_pinhole }
import ./geometry { point, toward }
import ./helpers {
  Twins, blistered, canvas, click_at, color_of, is_blister, is_ringed, is_skin, laptop, leaks_at,
  patched, point_at, run, run_ticks, splits_at, summary_of, wall_at,
}
import ./outlines { blister_radius }
import ./section { Percent }

test "a press finds the nearest place that suits the tool" {
  garden = Garden()
  beside_hole = garden.hose.joints[first_pinhole + 2]
  expect place_near(:poke, garden, beside_hole) == first_pinhole + 2
  expect place_near(:tape, garden, beside_hole) == first_pinhole
  expect place_near(:thumb, garden, garden.hose.joints[nozzle - 2]) == nozzle
  expect place_near(:tape, garden, garden.hose.joints[30]) is none
  expect place_near(:hold, garden, point(300.0, 650.0)) is none
}

test "a press reaches 55 units from the hose" {
  garden = Garden()
  tip = garden.hose.joints[nozzle]
  expect place_near(:hold, garden, tip + garden.hose.direction(nozzle) * 54.0) == nozzle
  expect place_near(:hold, garden, tip + garden.hose.direction(nozzle) * 56.0) is none
}

test "a pin that's pressed on the brass at either end goes into the bare rubber beside it" {
  garden = Garden()
  (pressed, poked) = each((0, 1), (nozzle, nozzle - 2))
  expect place_near(:poke, garden, garden.hose.joints[pressed]) == poked
}

test "a pin that's pressed on each place in turn makes all 58 pinholes" {
  var garden = Garden()
  for joint in copy garden.hose.joints {
    place = place_near(:poke, garden, joint) else panic("the press is on the hose")
    Tool.poke.apply(edit garden, place, 1)
  }

  expect garden.plumbing.sections.count(section => section.is_leaking()) == 58
}

// A foot lies across the hose, so one end of this one is close to the far leg of the fold.
test "a press on a foot's heel or toes lifts it, even where another part of the hose is nearer" {
  var garden = Garden()
  Tool.kink.apply(edit garden, 30, 1)
  run(edit garden, 2)
  Tool.step.apply(edit garden, 25, 1)
  run(edit garden, 1)
  to_end = point(0.0, each(-40.0, 40.0)).rotate(toward(garden.meddling.feet[0].angle))
  expect place_near(:step, garden, garden.hose.joints[25] + to_end) == 25
}

// Spots on a sandal as it's drawn, from the toes to the heel, and on the band of a tie.
fn spots_on(tool: Tool, garden: Garden, place: Place) -> List<Point> {
  joints = garden.hose.joints
  if tool == :kink {
    return [-0.2, 0.5, 1.2].map(t => joints[place - 1].mix(joints[place + 1], t))
  }

  turn = toward(garden.meddling.feet[0].angle)
  [(0.0, -54.0), (-22.0, -30.0), (20.0, -30.0), (0.0, 0.0), (18.0, 34.0), (0.0, 52.0)].map(
    ((x, y)) => joints[place] + point(x, y).rotate(turn)
  )
}

fn is_on_blister(garden: Garden, place: Place, spot: Point) -> Bool {
  blister = garden.plumbing.blister else return false
  blister.place == place
    and distance(spot, garden.hose.joints[place]) < blister_radius(blister) + 2.0
}

test "however the hose lies, a press wherever a foot or a tie shows lifts or unties it" {
  set_time_limit(120s)
  tool = each(Tool.kink, Tool.step)
  var thrashing = Garden()
  thrashing.spigot = 100
  for _ in 0..12 {
    run(edit thrashing, 1)
    for place in 4..=56 by 4 {
      var garden = copy thrashing
      tool.apply(edit garden, place, 1)
      run(edit garden, 1)
      for spot in spots_on(tool, garden, place) {
        // The blister behind a foot is drawn over the sandal.
        is_covered = tool == :step and is_on_blister(garden, place - 3, spot)
        expect place_near(tool, garden, spot) == if is_covered { place - 3 } else { place }
      }
    }
  }
}

test "a press on the bare hose beside a foot or a tie makes another" {
  var garden = Garden()
  tool = each(Tool.kink, Tool.step)
  tool.apply(edit garden, 30, 1)
  run(edit garden, 1)
  for place in [25, 35] {
    expect place_near(tool, garden, garden.hose.joints[place]) == place
  }
}

test "a pin or a foot that's pressed anywhere on a blister or a split lands on that" {
  (seconds, radius) = each((0, 13.0), (7, 23.0), (9, 15.0))
  garden = blistered(seconds: seconds)
  for eighth in 0..8 {
    spot = garden.hose.joints[37] + toward(0.8 * F64(eighth)) * radius
    for tool in [Tool.poke, Tool.step] { expect place_near(tool, garden, spot) == 37 }
  }

  for tool in [Tool.poke, Tool.step] {
    expect place_near(tool, garden, garden.hose.joints[35]) == 35
  }
}

test "where two sandals overlap, a press lifts the later, and the other where it shows" {
  var garden = blistered(seconds: 1)
  Tool.step.apply(edit garden, 37, 1)
  joints = copy garden.hose.joints

  // A foot that's still coming down is drawn larger, and covers more of the other.
  expect place_near(:step, garden, joints[38].mix(joints[39], 0.9)) == 37
  run_ticks(edit garden, 13)
  expect place_near(:step, garden, joints[38].mix(joints[39], 0.45)) == 37
  expect place_near(:step, garden, joints[38].mix(joints[39], 0.9)) == 40
}

test "a pin that's pressed on the end of a patch reopens it" {
  garden = patched()
  expect place_near(:poke, garden, garden.hose.joints[each(36, 38)]) == 37
}

test "a pin or a foot that just misses a patch still goes to it, but not from 19 units away" {
  var garden = Garden()
  run(edit garden, 1)
  Tool.step.apply(edit garden, 40, 1)
  for (opening, seconds) in [(15, 1), (100, 9), (0, 2)] {
    garden.spigot = Percent(opening)
    run(edit garden, seconds)
  }

  Tool.tape.apply(edit garden, 37, 1)
  Tool.step.apply(edit garden, 40, 1)
  run(edit garden, 2)
  joints = garden.hose.joints
  for (units, expected) in [(17.0, 37), (19.0, 36)] {
    spot = joints[37] + (joints[36] - joints[37]).normalize_or_zero() * units
    expect not things.all(garden).any(thing => thing.covers(garden.hose, spot))
    for tool in [Tool.poke, Tool.step] { expect place_near(tool, garden, spot) == expected }
  }
}

test "feet or ties keep five places apart, and four from the ends" {
  var garden = Garden()
  tool = each(Tool.kink, Tool.step)
  tool.apply(edit garden, 30, 1)
  for place in 0..section_count {
    expect suits(tool, garden, place) == (place is 4..=25 | 30 | 35..=56)
  }
}

test "just off a split, the pin and a foot go to it, but a thumb and tape go to a nearer pinhole" {
  var garden = blistered(seconds: 5)
  for place in [37, 36] { Tool.poke.apply(edit garden, place, 1) }

  spot = garden.hose.joints[36] + garden.hose.direction(37).perpendicular() * -8.0
  expect [Tool.poke, :step, :thumb, :tape].map(tool => place_near(tool, garden, spot))
    == [some(37), some(37), some(36), some(36)]
}

// The rest play the page, and compare presses with what it draws.

// There's a foot on 40, and the tape on 37 lies over one end of a patch at 36.
fn tape_over_patch() -> Twins {
  var twins = Twins()
  twins.block(40, 2s)
  twins.press(:poke, 37)
  twins.wait(5s)
  twins.turn(0)
  twins.press(:poke, 36)
  twins.wait(1s)
  for place in [36, 37] { twins.press(:tape, place) }

  twins
}

test "a pin on a strip of tape goes through that, and not through the patch beneath it"
    with test_tabs {
  set_time_limit(4m)
  twins = tape_over_patch()
  (tab, joints) = (twins.tab, twins.garden.hose.joints)
  expect leaks_at(tab, [12]) and splits_at(tab, [])
  tab.click("Poke")

  // The second press lands on the pinhole that the first has opened.
  for _ in 0..2 {
    click_at(tab, joints[37])
    expect leaks_at(tab, [12, 37]) and splits_at(tab, [])
  }

  tab.click("Undo")
  expect leaks_at(tab, [12])
  click_at(tab, joints[36].mix(joints[35], 0.5))
  expect leaks_at(tab, [12]) and splits_at(tab, [36])
}

// The spigot is shut, and there's a foot on 40, with its toes over the wheel.
fn sandal_by_wheel() -> Twins {
  var twins = Twins()
  twins.turn(0)
  twins.wait(1s)
  twins.drag(40, [(point(290.0, 560.0), 1s), (point(67.0, 418.0), 2s)])
  twins.press(:step, 40)
  twins.wait(500ms)
  twins
}

test "Step lifts a foot that's by the wheel and leaves the spigot alone, and then works the wheel"
    with test_tabs {
  set_time_limit(4m)
  var twins = sandal_by_wheel()
  twins.turn(60)
  twins.wait(500ms)
  (tab, skin) = (twins.tab, laptop.to_yard(point(84.0, 388.0)))
  expect is_skin(color_of(tab, skin)) and tab.has_text(css(".summary"), "A foot blocks the hose")

  // The mouse's ring shows that a press there is for the foot.
  point_at(tab, skin)
  twins.wait(100ms)
  expect is_ringed(tab, twins.garden.hose.joints[40])
  click_at(tab, skin)
  twins.wait(200ms)
  expect tab.value("Spigot") == "60" and tab.count(css(".chart .blister")) == 0
  expect not tab.has_text(css(".summary"), "A foot blocks the hose")
  click_at(tab, yard.spigot)
  expect tab.value("Spigot") == "100"
}

// The spigot is shut, and there's a foot on this place, with a patch three places behind it.
fn patch_behind_foot(place: Place) -> Twins {
  var twins = Twins()
  twins.block(place, 8200ms)
  twins.turn(0)
  twins.wait(2s)
  twins.press(:tape, place - 3)
  twins
}

// Runs a little water, and returns what the summary says of it.
fn summary_of_flow(edit twins: Twins) -> Text {
  twins.turn(15)
  twins.wait(300ms)
  summary_of(twins.tab)
}

test "a foot that's pressed on a patch beside the spigot lands on it, and can be lifted again"
    with test_tabs {
  set_time_limit(4m)
  var twins = patch_behind_foot(4)
  heel = point(0.0, 40.0).rotate(toward(twins.garden.meddling.feet[0].angle))
  twins.tab.click("Step")
  click_at(twins.tab, twins.garden.hose.joints[4] + heel)
  twins.press(:step, 1)
  expect summary_of_flow(edit twins) == "A foot blocks the hose 0.1 m along. Nothing gets past it."

  // This edge of the sandal is within the wheel's reach.
  click_at(twins.tab, point(114.0, 335.0))
  expect twins.tab.value("Spigot") == "15"
  expect summary_of_flow(edit twins) == "The nozzle is only dribbling."
}

test "a foot that's pressed on a patch beside the other foot lands on it, and leaves the other down"
    with test_tabs {
  set_time_limit(4m)
  var twins = patch_behind_foot(40)
  joints = copy twins.garden.hose.joints
  twins.tab.click("Step")
  to_foot = (joints[40] - joints[37]).normalize_or_zero()
  click_at(twins.tab, joints[37] + to_foot * (each(0.0, 8.0) / laptop.scale()))
  expect summary_of_flow(edit twins).starts_with("A foot blocks the hose 3.5 m along.")
  click_at(twins.tab, joints[37])
  expect summary_of_flow(edit twins).starts_with("A foot blocks the hose 3.7 m along.")
}

test "Step lifts a foot from just off its heel, and does nothing from a little further"
    with test_tabs {
  set_time_limit(120s)
  var twins = Twins()
  twins.press(:step, 30)
  twins.wait(1s)
  to_heel = toward(twins.garden.meddling.feet[0].angle).perpendicular()
  for (units, expected) in [
    (61.0, "A foot blocks the hose 2.8 m along. Nothing gets past it."),
    (57.0, "The nozzle is only dribbling."),
  ] {
    spot = twins.garden.hose.joints[30] + to_heel * units
    expect sight_of(color_of(twins.tab, spot)) is none
    click_at(twins.tab, spot)
    expect summary_of_flow(edit twins) == expected
  }
}

type Sight = sandal | tie | blister | split | patch | tape | pinhole | spigot

// The colors that only one thing is drawn in.
const colors: List<(Sight, Int)> = [
  (:sandal, 0x17628a), (:sandal, 0x37b0d8), (:sandal, 0xe9ae83), (:tie, 0x3d2470), (:tie, 0xa683f0),
  (:tie, 0xd5c3fa), (:blister, 0x6e1020), (:split, 0x5c1410), (:split, 0xffd9c4),
  (:patch, 0x26282b), (:tape, 0x565e66), (:tape, 0xc3cad1), (:pinhole, 0xd9f3ff),
  (:spigot, 0x8c1d18), (:spigot, 0xe5452f), (:spigot, 0x96701f), (:spigot, 0xdcae45),
  (:spigot, 0xfbe7a6),
]

// A thing may be in the open, in a shadow, or under a blister's glow. These are in percent.
const tints: List<(Int, Int)> = [(0, 0), (0x3c281e, 24), (0xffd600, 60)]

fn sight_of(color: TestColor) -> Sight? {
  // A blister's pink changes as it grows.
  if is_blister(color) { return :blister }
  colors.first_where(((_, paint)) => tints.any(((tint, percent)) => {
    [(color.r, 16), (color.g, 8), (color.b, 0)].all(((seen, shift)) => {
      mixed = ((paint >> shift) & 255) * (100 - percent) + ((tint >> shift) & 255) * percent
      (100 * Int(seen) - mixed).abs() < 200
    })
  }))?.0
}

fn is_at(sight: Sight, garden: Garden, place: Place) -> Bool {
  match sight {
    :sandal => garden.meddling.feet.any(foot => foot.place == place)
    :tie => garden.meddling.is_tied(place)
    :blister => garden.plumbing.blister?.place == place
    :split => wall_at(garden, place) == :split
    :patch => wall_at(garden, place) == :patched
    :tape => wall_at(garden, place) == :taped
    :pinhole => wall_at(garden, place) == :holed
    :spigot => false
  }
}

// The tools that have to land on what they're pressed on.
fn tools_for(sight: Sight) -> List<Tool> {
  match sight {
    :sandal => [:step]
    :tie => [:kink]
    :blister | :patch => [:step, :poke]
    :split => [:step, :poke, :thumb, :tape]
    :tape => [:poke]
    :pinhole => [:poke, :thumb, :tape]
    :spigot => []
  }
}

// Reads a grid of the canvas's pixels, out to this far from a spot in the yard.
fn sights_round(edit twins: Twins, middle: Point, reach: F64) -> List<(Point, Sight?)> {
  // At twice the size, even a thin rim has pixels of its own color.
  twins.tab.resize(2320, 1480)
  twins.tab.hover("Start over")
  twins.wait(100ms)
  camera = Camera { width: 2000.0, height: 1400.0 }
  var sights = List<(Point, Sight?)>()
  for row in -15..=15 {
    for column in -15..=15 {
      pixel = camera.to_screen(middle + point(F64(column), F64(row)) * (reach / 15.0))
        .map(x => x.floor() + 0.5)
      color = twins.tab.color_at(canvas, pixel.x, pixel.y)
      sights.push((camera.to_yard(pixel), sight_of(color)))
    }
  }

  sights
}

// Checks a press on each pixel near this place. The scene mustn't have two things of a kind there.
fn expect_true_presses(take twins: Twins, middle: Place, reach: F64, in_sight: [Sight]) {
  sights = sights_round(edit twins, copy twins.garden.hose.joints[middle], reach)
  garden = twins.garden
  for sight in in_sight {
    spots = sights.filter(((_, shown)) => shown == sight).map(((spot, _)) => spot)
    expect spots.size >= 5
    place = List
      .filled_by(section_count, at => Place(at))
      .filter(at => is_at(sight, garden, at))
      .min_by(at => (at - middle).abs())
    for tool in tools_for(sight) {
      for spot in spots {
        expect (tool, sight, place_near(tool, garden, spot)) == (tool, sight, place)
      }
    }
  }
}

test "a press goes to what shows, where tape or a pinhole lies over a patch or a split"
    with test_tabs {
  set_time_limit(4m)
  var twins = tape_over_patch()
  is_poked = each(false, true)
  if is_poked {
    for place in [37, 36] { twins.press(:poke, place) }
  }

  expect_true_presses(twins, 36, 26.0, if is_poked { [:split, :pinhole] } else { [:patch, :tape] })
}

test "a press goes to what shows, where a patch lies over tape" with test_tabs {
  set_time_limit(4m)
  var twins = Twins()
  for tool in [Tool.poke, Tool.tape] { twins.press(tool, 36) }

  twins.block(40, 4500ms)
  twins.turn(0)
  twins.wait(100ms)
  for tool in [Tool.poke, Tool.tape] { twins.press(tool, 37) }

  expect_true_presses(twins, 37, 26.0, [:patch, :tape])
}

test "a press goes to what shows, where a big blister lies over tape and a sandal" with test_tabs {
  set_time_limit(4m)
  var twins = Twins()
  for tool in [Tool.poke, Tool.tape] { twins.press(tool, 35) }

  twins.block(40, 7500ms)
  expect_true_presses(twins, 38, 60.0, [:blister, :tape, :sandal])
}

test "a press goes to what shows, where a split has writhed over a sandal" with test_tabs {
  set_time_limit(4m)
  var twins = Twins()
  twins.block(40, 11600ms)
  twins.turn(0)
  twins.wait(2s)
  expect_true_presses(twins, 37, 30.0, [:split, :sandal])
}

test "a press goes to what shows, where tape lies over the blister behind a tie" with test_tabs {
  set_time_limit(4m)
  var twins = Twins()
  for tool in [Tool.poke, Tool.tape] { twins.press(tool, 29) }

  twins.press(:kink, 33)
  twins.wait(1s)
  twins.turn(100)
  twins.wait(4s)
  expect_true_presses(twins, 31, 36.0, [:blister, :tape, :tie])
}

// Of those, the tools that a press near the wheel uses. The pin does nothing to a split.
fn tools_by_wheel(sight: Sight) -> List<Tool> {
  match sight {
    :split => [:step, :thumb, :tape]
    :pinhole => []
    else => tools_for(sight)
  }
}

// Checks a press with each tool on each pixel that's within the wheel's reach.
fn expect_true_wheel(take twins: Twins, in_sight: [Sight]) {
  sights = sights_round(edit twins, yard.spigot, 45.0)
    .filter(((spot, _)) => distance(spot, yard.spigot) < 46.0)
  for sight in in_sight + [Sight.spigot] {
    expect sights.count(((_, shown)) => shown == sight) >= 3
  }

  for (spot, shown) in sights {
    sight = shown else continue
    used = Tool.all.filter(tool => not works_wheel(tool, twins.garden, spot))
    expect (sight, used) == (sight, tools_by_wheel(sight))
  }
}

test "by the wheel, a sandal and a blister take just the tools that act on them" with test_tabs {
  set_time_limit(4m)
  var twins = sandal_by_wheel()
  twins.turn(100)
  twins.wait(4s)
  expect_true_wheel(twins, [:sandal, :blister])
}

test "by the wheel, a tie takes just Kink" with test_tabs {
  set_time_limit(4m)
  var twins = Twins()
  twins.turn(0)
  twins.press(:kink, 40)
  twins.drag(40, [(point(290.0, 560.0), 1s), (point(80.0, 385.0), 2s)])
  twins.wait(500ms)
  expect_true_wheel(twins, [:tie])
}

test "under the wheel, a patch, tape or a split takes its tools just where it shows"
    with test_tabs {
  set_time_limit(4m)
  var twins = tape_over_patch()
  twins.press(:step, 40)
  is_poked = each(false, true)
  if is_poked {
    for place in [37, 36] { twins.press(:poke, place) }
  }

  twins.drag(36, [(point(290.0, 560.0), 1s), (point(68.0, 386.0), 2s)])
  twins.wait(500ms)
  expect_true_wheel(twins, if is_poked { [:split] } else { [:patch, :tape] })
}

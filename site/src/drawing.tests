// What the canvas shows, read back from its pixels.
import test_tabs { BrowserTab, css, wait }
import ./garden { first_pinhole }
import ./geometry { Point, point, toward }
import ./helpers {
  Twins, canvas, click_at, color_of, is_blister, is_green, is_red, is_skin, is_wheel_in_view,
  leaks_at, open_blocked_patio, open_patio, pixel_of, press_keys, resting, use_at,
}
import ./tools { Tool }
import ./yard

with test_tabs

// Whether there's water or a leak's label in a short row that starts at this spot.
fn has_blue_across(tab: BrowserTab, spot: Point) -> Bool {
  start = pixel_of(tab, spot)
  colors = List.filled_by(20, i => tab.color_at(canvas, start.x + 3.0 * F64(i), start.y))
  colors.any(color => color.b > color.r + 60)
}

test "the hose is drawn where it lies, on a laptop and on a phone" {
  tab = open_patio()
  expect is_green(color_of(tab, resting(30)))
  tab.resize(390, 800, pixel_ratio: 3.0)
  wait(200ms)
  expect is_green(color_of(tab, resting(30)))
  expect not tab.overflows_horizontally(css("html"))
}

test "shutting the spigot turns the hose gray" {
  tab = open_patio()
  tab.type("Spigot", "0")
  wait(200ms)
  color = color_of(tab, resting(30))
  expect tab.is_visible("Shut") and color.r < 175 and color.g < color.r + 25
}

test "the leak leaves a dark patch beside it, which fades and then is gone" {
  set_time_limit(120s)
  tab = open_patio()
  patch = resting(first_pinhole) + point(25.0, 3.0)
  wait(2s)
  tab.type("Spigot", "0")
  wait(1s)
  wet = color_of(tab, patch).r
  wait(15s)
  damp = color_of(tab, patch).r
  wait(15s)
  expect wet + 15 < damp < 205 and color_of(tab, patch).r > 220
}

test "behind a foot the hose is red and its leak is labeled high up, and beyond it's gray" {
  tab = open_patio()
  use_at(tab, :step, 25)
  tab.type("Spigot", "100")
  wait(1s)
  (behind, beyond) = (color_of(tab, resting(6)), color_of(tab, resting(30)))
  expect behind.r > behind.g + 70 and beyond.r < 175 and beyond.g < beyond.r + 25

  // A leap of 2.4 m is drawn 180 units up the screen, and its label is just above that.
  hole = resting(first_pinhole)
  expect has_blue_across(tab, hole - point(0.0, 165.0))
  expect has_blue_across(tab, hole - point(0.0, 206.0))
  expect not has_blue_across(tab, hole - point(0.0, 225.0))
}

test "spray is drawn at a new leak, until a foot comes between it and the spigot" {
  tab = open_patio()
  use_at(tab, :poke, 38)
  use_at(tab, :step, 48)
  tab.type("Spigot", "100")
  wait(1s)

  // This pinhole leans down the screen, so its crest is drawn well below its label.
  above_hole = resting(38) - point(30.0, 115.0)
  expect has_blue_across(tab, above_hole)
  click_at(tab, resting(25))
  wait(2s)
  expect not has_blue_across(tab, above_hole)
}

test "a foot and a strip of tape are drawn where they're put, and the hose swells behind the foot" {
  tab = open_patio()
  flank = resting(21) + point(0.0, 7.5)
  expect not is_red(color_of(tab, flank))
  use_at(tab, :tape, first_pinhole)
  use_at(tab, :step, 30)
  tab.type("Spigot", "100")
  wait(1s)
  expect is_skin(color_of(tab, resting(30))) and is_red(color_of(tab, flank))
  expect color_of(tab, resting(first_pinhole)).g > 130
}

test "a tie's knot is drawn between the two legs of its fold" {
  var twins = Twins()
  twins.press(:kink, 30)
  twins.wait(2s)
  joints = twins.garden.hose.joints
  knot = color_of(twins.tab, joints[29].mix(joints[31], 0.5))
  expect (knot.r, knot.g, knot.b) == (213, 195, 250)
}

// Clicks are slow, so each quarter of the hose has a run to itself. They share their end places.
test "wherever the pin is pressed, the hole that it makes can be seen" {
  set_time_limit(120s)
  first = each(0, 15, 30, 45)
  var twins = Twins()
  twins.turn(0)
  twins.wait(1s)
  (tab, joints) = (twins.tab, twins.garden.hose.joints)
  tab.click("Poke")
  for place in first..=first + 15 { click_at(tab, joints[place]) }

  tab.hover("Start over")
  wait(200ms)

  // The brass takes no hole. A hole is bluer than brass or rubber.
  holes = List
    .filled_by(58, i => i + 1)
    .filter(place => first <= place <= first + 15 or place == first_pinhole)
  expect leaks_at(tab, holes)
  hidden = holes.filter(place => {
    color = color_of(tab, joints[place])
    color.b < color.r + 30
  })

  expect hidden == []
}

test "the spigot invites a turn until it has had one, and again after starting over" {
  tab = open_patio()

  // This is on the label, just above its white letters.
  label = yard.spigot + point(0.0, -63.0)
  expect is_red(color_of(tab, label))
  tab.type("Spigot", "20")
  wait(200ms)
  expect not is_red(color_of(tab, label))
  tab.click("Start over")
  wait(200ms)
  expect is_red(color_of(tab, label))
}

test "on a phone, the invitation is beside the wheel and not on it" {
  tab = open_patio()
  tab.resize(320, 640)
  wait(200ms)
  expect is_wheel_in_view(tab)
  hub = pixel_of(tab, yard.spigot)
  expect is_red(tab.color_at(canvas, hub.x - 30.0, hub.y + 19.0))
}

test "a blister is drawn swelling and quivering" {
  set_time_limit(120s)
  tab = open_blocked_patio()
  across = (resting(38) - resting(36)).normalize_or_zero().perpendicular()
  wait(500ms)
  expect is_blister(color_of(tab, resting(37)))
  expect not is_blister(color_of(tab, resting(37) + across * 17.0))
  wait(4500ms)
  expect is_blister(color_of(tab, resting(37) + across * 17.0))

  // Growth alone would take its edge past this spot just once.
  edge = resting(37) + across * 21.0
  var crossings = 0, was_inside = false
  for _ in 0..10 {
    wait(100ms)
    if is_blister(color_of(tab, edge)) != was_inside {
      crossings += 1
      was_inside = not was_inside
    }
  }

  expect crossings >= 2
}

test "on a phone, the wheel, a kink and its blister can all be seen" {
  set_time_limit(120s)
  var twins = Twins()
  (width, height) = each((844, 390), (320, 640))
  twins.tab.resize(width, height)
  twins.turn(100)
  press_keys(twins.tab, "2 right right right space tab")
  Tool.kink.apply(edit twins.garden, 33, 1)
  for _ in 0..2 {
    twins.wait(2s)
    (tab, joints) = (twins.tab, twins.garden.hose.joints)
    knot = color_of(tab, joints[32].mix(joints[34], 0.5))
    expect is_wheel_in_view(tab) and knot.b > knot.g + 30 and knot.b > knot.r
    expect is_blister(color_of(tab, joints[30]))
  }
}

// With the spigot shut, the burst doesn't move the hose.
test "a split is drawn as a dark gash, its patch is yellow, and starting over clears them" {
  set_time_limit(120s)
  tab = open_blocked_patio()
  wait(5s)
  tab.type("Spigot", "0")
  wait(100ms)
  spot = resting(37)
  for (tool, expected) in [
    (Tool.poke, (16, 48, 60)),
    (Tool.tape, (255, 210, 62)),
    (Tool.poke, (16, 48, 60)),
  ] {
    use_at(tab, tool, 37)
    wait(100ms)
    color = color_of(tab, spot)
    expect (Int(color.r), Int(color.g), Int(color.b)) == expected
  }

  tab.click("Start over")
  wait(1s)
  expect is_green(color_of(tab, spot)) and tab.count(css(".chart .split")) == 0
}

test "a split that has writhed under the edge of the sandal can still be seen" {
  set_time_limit(120s)
  var twins = Twins()
  twins.block(40, 11600ms)

  // The gush would hide it too, so the spigot is shut first.
  twins.turn(0)
  twins.wait(2s)
  (joints, foot) = (twins.garden.hose.joints, twins.garden.meddling.feet[0])
  expect (joints[37] - joints[40]).dot(toward(foot.angle)).abs() < 20.0
  split = color_of(twins.tab, joints[37])
  expect split.r < 30 and split.g < 60
}

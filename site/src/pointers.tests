import test_tabs { BrowserTab, css, wait }
import ./geometry { toward }
import ./helpers {
  canvas, click_at, color_of, is_green, is_red, is_skin, leaks_at, open_blocked_patio, open_patio,
  pixel_of, point_at, resting,
}

with test_tabs

test "a hand carries the hose, and leaves it where it lets go" {
  tab = open_patio()
  tab.type("Spigot", "0")
  goal = resting(30) + point(-40.0, 140.0)
  point_at(tab, resting(30))
  tab.pointer_down()
  point_at(tab, goal)
  wait(1s)
  expect is_skin(color_of(tab, goal))
  tab.pointer_up()
  wait(200ms)
  expect not is_skin(color_of(tab, goal)) and color_of(tab, resting(30)).r > 190
}

test "a hand that misses catches the hose when they meet" {
  tab = open_patio()
  point_at(tab, point(300.0, 620.0))
  tab.pointer_down()
  wait(500ms)
  expect is_green(color_of(tab, resting(30)))
  point_at(tab, resting(30))
  wait(500ms)
  expect is_skin(color_of(tab, resting(30)))

  // From then on it carries the hose like any other.
  goal = resting(30) + point(-40.0, 140.0)
  point_at(tab, goal)
  wait(1s)
  expect is_skin(color_of(tab, goal))
}

test "a hand that keeps still catches the hose as it thrashes by" {
  tab = open_patio()
  spot = point(450.0, 450.0)
  point_at(tab, spot)
  tab.pointer_down()
  tab.type("Spigot", "100")
  wait(4s)
  tab.type("Spigot", "0")
  wait(1s)
  expect is_skin(color_of(tab, spot))
}

test "a pin that misses, or a press of the right button, pokes nothing" {
  tab = open_patio()
  tab.click("Poke")
  point_at(tab, point(300.0, 620.0))
  tab.pointer_down()
  point_at(tab, resting(30))
  wait(200ms)
  tab.pointer_up()

  // The middle of the canvas is within reach of the hose, as the last click shows.
  tab.right_click(canvas)
  expect tab.count(css(".chart circle")) == 1
  tab.click(canvas)
  expect tab.count(css(".chart circle")) == 2
}

test "two fingers hold two places, and an interrupted touch lets go" {
  tab = open_patio()
  spots = [resting(20), resting(35)]
  for i, spot in spots {
    pixel = pixel_of(tab, spot)
    tab.finger_down(canvas, pixel.x, pixel.y, finger: i + 1)
  }

  wait(300ms)
  expect spots.map(spot => is_skin(color_of(tab, spot))) == [true, true]
  tab.finger_up(finger: 1)
  wait(300ms)
  expect spots.map(spot => is_skin(color_of(tab, spot))) == [false, true]
  tab.cancel_touch()
  wait(300ms)
  expect spots.map(spot => is_skin(color_of(tab, spot))) == [false, false]
}

test "clicks on the wheel open it by stages, and then shut it" {
  tab = open_patio()
  for expected in ["60", "100", "0", "60"] {
    click_at(tab, yard.spigot)
    expect tab.value("Spigot") == expected
  }
}

test "with the pin, a click on the hub takes the wheel to its next stage, and pokes nothing" {
  tab = open_patio()
  tab.click("Poke")
  for (opening, expected) in [("59", "60"), ("99", "100"), ("100", "0")] {
    tab.type("Spigot", opening)
    click_at(tab, yard.spigot)
    expect tab.value("Spigot") == expected and leaks_at(tab, [12])
  }
}

test "a shaky click on the wheel still counts, and an interrupted touch doesn't" {
  tab = open_patio()
  pixel = pixel_of(tab, yard.spigot)
  tab.finger_down(canvas, pixel.x, pixel.y)
  tab.cancel_touch()
  expect tab.value("Spigot") == "15"
  point_at(tab, yard.spigot)
  tab.pointer_down()
  point_at(tab, yard.spigot + point(5.0, 0.0))
  tab.pointer_up()
  expect tab.value("Spigot") == "60"
}

test "on a phone, a tap that slips 5 pixels across the wheel's hub opens the spigot" {
  tab = open_patio()
  tab.resize(390, 800)
  wait(200ms)
  hub = pixel_of(tab, yard.spigot)
  tab.finger_down(canvas, hub.x + 2.0, hub.y)
  tab.finger_move(canvas, hub.x - 3.0, hub.y - 1.0)
  tab.finger_up()
  expect tab.value("Spigot") == "60"
}

test "on any screen, a tap that slips any way is a click, and a quarter turn is a turn" {
  set_time_limit(120s)
  tab = open_patio()
  (width, height) = each((320, 568), (844, 390), (1280, 800))
  tab.resize(width, height)
  wait(200ms)
  hub = pixel_of(tab, yard.spigot)
  for eighth in 0..8 {
    tab.type("Spigot", "15")
    slip = toward(tau * F64(eighth) / 8.0) * 4.0
    tab.finger_down(canvas, hub.x - slip.x, hub.y - slip.y)
    tab.finger_move(canvas, hub.x + slip.x, hub.y + slip.y)
    tab.finger_up()
    expect tab.value("Spigot") == "60"
  }

  point_at(tab, yard.spigot + point(30.0, 0.0))
  tab.pointer_down()
  point_at(tab, yard.spigot + point(0.0, -30.0))
  tab.pointer_up()
  expect tab.value("Spigot") == "85"
}

test "on a phone, a quarter turn counterclockwise opens the spigot, and a click opens it further" {
  set_time_limit(120s)
  tab = open_patio()
  (width, height) = each((844, 390), (320, 640))
  tab.resize(width, height)
  wait(200ms)

  // These are pixels of the screen, from the wheel's right to its top, however the yard is turned.
  hub = pixel_of(tab, yard.spigot)
  tab.finger_down(canvas, hub.x + 13.0, hub.y)
  tab.finger_move(canvas, hub.x, hub.y - 13.0)
  tab.finger_up()
  expect tab.value("Spigot") == "40"
  click_at(tab, yard.spigot)
  expect tab.value("Spigot") == "60"
}

// At 0% a spoke points right. Five spokes look alike every 20%, so a small turn shows the way.
test "the wheel is drawn turning counterclockwise as it opens" {
  tab = open_patio()
  tab.type("Spigot", "7")
  wait(200ms)
  expect is_red(color_of(tab, yard.spigot + toward(-0.07 * tau) * 20.0))
  expect not is_red(color_of(tab, yard.spigot + toward(0.07 * tau) * 20.0))
}

test "the wheel turns with a drag, stops at shut, and doesn't count that as a click" {
  tab = open_patio()
  point_at(tab, yard.spigot + point(30.0, 0.0))
  tab.pointer_down()
  for (x, y, expected) in [(0.0, -30.0, "40"), (30.0, 0.0, "15"), (0.0, 30.0, "0")] {
    point_at(tab, yard.spigot + point(x, y))
    expect tab.value("Spigot") == expected
  }

  tab.pointer_up()
  expect tab.value("Spigot") == "0"
}

test "the wheel stops at fully open, and turns back from there in the same drag" {
  tab = open_patio()
  tab.click("Poke")
  tab.type("Spigot", "90")
  point_at(tab, yard.spigot + point(30.0, 0.0))
  tab.pointer_down()
  for (x, y, expected) in [(0.0, -30.0, "100"), (30.0, 0.0, "75")] {
    point_at(tab, yard.spigot + point(x, y))
    expect tab.value("Spigot") == expected
  }
}

test "a slow turn of the wheel adds up, though each move is under half a percent" {
  tab = open_patio()
  point_at(tab, yard.spigot + point(30.0, 0.0))
  tab.pointer_down()
  for step in 0..=10 {
    point_at(tab, yard.spigot + toward(-tau * (0.25 + 0.004 * F64(step))) * 200.0)
  }

  expect tab.value("Spigot") == "44"
}

// Hiding a tab takes the focus from its window, and sends no event for the pointer.
fn visit_another_window(tab: BrowserTab) {
  tab.hide()
  wait(200ms)
  tab.show()
}

test "a hand lets go when the window loses the focus, every time" {
  tab = open_patio()
  for _ in 0..2 {
    point_at(tab, resting(30))
    tab.pointer_down()
    wait(300ms)
    expect is_skin(color_of(tab, resting(30)))
    visit_another_window(tab)
    wait(300ms)
    expect is_green(color_of(tab, resting(30)))
    tab.pointer_up()
  }
}

test "a hand that missed catches nothing once it's lifted, or the focus or the tool has changed" {
  tab = open_patio()
  point_at(tab, point(300.0, 620.0))
  tab.pointer_down()
  match each("lift", "focus", "tool") {
    "lift" => tab.pointer_up()
    "focus" => visit_another_window(tab)
    else => tab.press("4")
  }

  point_at(tab, resting(30))
  wait(300ms)
  expect is_green(color_of(tab, resting(30))) and tab.count(css(".chart circle")) == 1
}

test "a press on the wheel is forgotten when the window loses the focus" {
  tab = open_patio()
  point_at(tab, yard.spigot + point(30.0, 0.0))
  tab.pointer_down()
  visit_another_window(tab)
  point_at(tab, yard.spigot + point(0.0, 30.0))
  tab.pointer_up()
  expect tab.value("Spigot") == "15"
}

test "on a phone, fingers burst a blister, and patch the split with a foot behind it" {
  set_time_limit(120s)
  tab = open_blocked_patio()
  tab.resize(320, 640)
  tab.click("Poke")
  wait(4500ms)
  tap_at(tab, resting(37) + point(0.0, 12.0))
  expect tab.count(css(".chart .split")) == 1 and tab.count(css(".chart circle")) == 1
  tab.click("Tape")
  wait(100ms)
  tap_at(tab, resting(37))
  expect tab.has_text(css(".refusal"), "Tape won't stick at 149 kPa.")

  tab.click("Step")
  expect tab.count(css(".refusal")) == 0
  tap_at(tab, resting(10))
  wait(1s)
  tab.click("Tape")
  tap_at(tab, resting(37))
  expect tab.count(css(".chart .split")) == 0 and tab.count(css(".refusal")) == 0
  wait(100ms)
  for dare in ["Burst the hose", "Patch a split with the spigot fully open"] {
    expect tab.count(css(".done", text: "{dare}, done")) == 1
  }
}

fn tap_at(tab: BrowserTab, spot: Point) {
  pixel = pixel_of(tab, spot)
  tab.finger_down(canvas, pixel.x, pixel.y)
  tab.finger_up()
}

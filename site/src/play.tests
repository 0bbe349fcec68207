import test_tabs { BrowserTab, css, open_blank_tab, wait }
import ./geometry { point }
import ./helpers {
  Twins, canvas, click_at, color_of, colors_round, flow_in_a_second, is_green, is_purple, leaks_at,
  ledger, open_blocked_patio, open_patio, resting, splits_at, use_at,
}

with test_tabs

test "on a new hose, Undo is grayed out and its keys do nothing" {
  tab = open_patio()
  expect tab.is_disabled("Undo") and tab.has_text(css("#keys"), "Ctrl+Z or ⌘Z is Undo.")
  for key in ["ctrl+z", "meta+z"] { tab.press(key) }

  expect leaks_at(tab, [12]) and flow_in_a_second(tab)[2] > 0
}

test "Undo closes a pinhole while the water runs, and leaves the totals and the list" {
  set_time_limit(120s)
  tab = open_patio()
  use_at(tab, :poke, 30)
  tab.type("Spigot", "100")
  wait(500ms)
  tab.type("Spigot", "60")
  expect (flow_in_a_second(tab)[1] - 351).abs() <= 3
  (totals, done) = (ledger(tab), tab.texts(css(".done")))
  tab.click("Undo")
  expect ledger(tab) == totals and tab.texts(css(".done")) == done and not done.is_empty()
  expect leaks_at(tab, [12]) and tab.is_disabled("Undo")
  expect (flow_in_a_second(tab)[1] - 370).abs() <= 3
}

test "Ctrl+Z takes the tape off the first pinhole, and a second one does nothing" {
  tab = open_patio()
  use_at(tab, :tape, 12)
  tab.type("Spigot", "60")
  expect flow_in_a_second(tab) == [387, 387, 0]
  for _ in 0..2 {
    tab.press("ctrl+z")
    expect (flow_in_a_second(tab)[2] - 39).abs() <= 3
  }
}

test "each press of Undo takes back one more, and the keys still work once it's grayed out" {
  tab = open_patio()
  for tool in [Tool.poke, Tool.tape, Tool.poke] { use_at(tab, tool, 20) }

  use_at(tab, :poke, 25)
  after_each: List<List<Int>> = [[12, 20], [12], [12, 20], [12]]
  for expected in after_each {
    tab.click("Undo")
    expect leaks_at(tab, expected)
  }

  expect tab.is_disabled("Undo")
  tab.press("6")
  expect tab.attribute("Tape", "aria-pressed") == "true"
}

test "a second poke in one place, and tape on the lawn, leave just one thing to take back" {
  tab = open_patio()
  for _ in 0..2 { use_at(tab, :poke, 20) }

  tab.click("Tape")
  click_at(tab, point(300.0, 690.0))
  expect leaks_at(tab, [12, 20])
  tab.click("Undo")
  expect leaks_at(tab, [12]) and tab.is_disabled("Undo")
}

test "Undo leaves the foot, the spigot and the tool as they are" {
  tab = open_patio()
  use_at(tab, :poke, 37)
  use_at(tab, :step, 40)
  wait(300ms)
  tab.type("Spigot", "80")
  expect leaks_at(tab, [12, 37])
  tab.click("Undo")
  wait(200ms)
  expect leaks_at(tab, [12]) and tab.has_text(css(".summary"), "A foot blocks the hose")
  expect tab.value("Spigot") == "80" and tab.attribute("Step", "aria-pressed") == "true"
  tab.type("Spigot", "100")
  wait(200ms)
  expect tab.attribute(css(".chart .blister"), "cx") == "187"
}

test "Start over leaves nothing to take back, and Command+Z works on the patio or the slider" {
  tab = open_patio()
  use_at(tab, :poke, 20)
  expect tab.is_enabled("Undo")
  tab.click("Start over")
  expect tab.is_disabled("Undo")
  wait(1s)
  for focused in [canvas, "Spigot"] {
    use_at(tab, :poke, 25)
    for key in ["z", "ctrl+shift+z"] { tab.press_in(focused, key) }

    expect leaks_at(tab, [12, 25])
    tab.press_in(focused, "meta+z")
    expect leaks_at(tab, [12])
  }
}

test "Undo stays grayed out after a burst, and after its patch" {
  set_time_limit(120s)
  tab = open_blocked_patio()
  wait(5s)
  tab.type("Spigot", "0")
  wait(100ms)
  for (tool, splits) in [(Tool.poke, 1), (Tool.tape, 0), (Tool.poke, 1)] {
    use_at(tab, tool, 37)
    expect tab.is_disabled("Undo")
    tab.press("ctrl+z")
    expect tab.count(css(".chart .split")) == splits
  }
}

test "Undo passes over a burst, its patch and the pin through that, and closes the pinhole before" {
  set_time_limit(120s)
  var twins = Twins()
  twins.press(:poke, 20)
  twins.block(40, 8200ms)
  twins.turn(0)
  twins.wait(1s)
  for tool in [Tool.tape, Tool.poke] {
    twins.press(tool, 37)
    expect splits_at(twins.tab, if tool == :poke { [37] } else { [] })
  }

  expect leaks_at(twins.tab, [12, 20])
  twins.tab.click("Undo")
  expect splits_at(twins.tab, [37]) and leaks_at(twins.tab, [12]) and twins.tab.is_disabled("Undo")
}

// Whether Undo's purple ring is drawn round this place.
fn is_marked(tab: BrowserTab, place: Place) -> Bool {
  is_purple(color_of(tab, resting(place) + point(30.0, 0.0)))
}

test "each place that Undo changes is marked for a second, in slow motion too" {
  set_time_limit(120s)
  tab = open_patio()
  for place in [30, 20] { use_at(tab, :poke, place) }

  tab.type("Spigot", "0")
  tab.click("Slow motion")
  for expected in [(true, false), (true, true), (false, true), (false, false)] {
    tab.press("ctrl+z")
    wait(400ms)
    expect (is_marked(tab, 20), is_marked(tab, 30)) == expected
    wait(100ms)
  }

  tab.type("Spigot", "15")
  wait(200ms)
  expect is_green(color_of(tab, resting(20))) and is_green(color_of(tab, resting(30)))
}

test "Start over clears Undo's marks, and the next one has its whole second" {
  tab = open_patio()
  for place in [30, 20] { use_at(tab, :poke, place) }

  for _ in 0..2 { tab.click("Undo") }

  tab.click("Start over")
  wait(700ms)
  expect not is_marked(tab, 20) and not is_marked(tab, 30)
  use_at(tab, :poke, 25)
  tab.click("Undo")
  wait(800ms)
  expect is_marked(tab, 25)
}

// Whether all of Undo's ring shows round this spot.
fn is_wholly_marked(tab: BrowserTab, spot: Point) -> Bool {
  colors_round(tab, spot, 30.0).all(is_purple)
}

test "on a phone, a kink's label makes way for Undo's ring, and then comes back" {
  set_time_limit(120s)
  var twins = Twins()
  (width, height) = each((390, 800), (320, 640))
  twins.tab.resize(width, height, pixel_ratio: 2.0)
  twins.wait(100ms)
  twins.press(:poke, 21)
  twins.press(:kink, 33)
  twins.wait(2s)
  twins.tab.click("Undo")
  for _ in 0..3 {
    twins.wait(300ms)
    spot = twins.garden.hose.joints[21]
    expect is_wholly_marked(twins.tab, spot) and is_green(color_of(twins.tab, spot))
  }

  // The label is over that place again, in red with white letters.
  twins.wait(300ms)
  color = color_of(twins.tab, twins.garden.hose.joints[21])
  expect color.r >= 181 and color.r >= color.g
}

// On a small phone, with two kinks' labels, a leak's and the invitation all over the hose.
fn crowded_patio() -> Twins {
  var twins = Twins()
  twins.tab.resize(320, 640, pixel_ratio: 2.0)
  twins.wait(100ms)
  for place in [33, 48] { twins.press(:kink, place) }

  twins.wait(2s)
  twins
}

test "wherever Undo acts, no label hides any of its ring" {
  set_time_limit(120s)
  var twins = crowded_patio()
  for place in 1..=58 by 3 {
    twins.press(:poke, place)
    twins.tab.press("ctrl+z")
    _ = twins.garden.undo()
    twins.wait(100ms)
    expect (place, is_wholly_marked(twins.tab, twins.garden.hose.joints[place])) == (place, true)
  }
}

test "wherever the keyboard's cursor is, no label hides any of its ring" {
  set_time_limit(120s)
  var twins = crowded_patio()

  // The spray is drawn over this ring.
  twins.turn(0)
  twins.wait(1s)
  twins.tab.press("1")
  for place in reverse 0..30 {
    twins.tab.press_in(canvas, "left")
    twins.wait(100ms)
    ring = colors_round(twins.tab, twins.garden.hose.joints[place], 19.0)
    expect (place, ring.all(color => color.r > 200 and color.b > 200)) == (place, true)
  }
}

test "on a phone, the whole patio and Undo can be on the screen at once" {
  tab = open_patio()
  for (width, height) in [(390, 800), (320, 640)] {
    tab.resize(width, height)
    button = tab.bounding_box("Undo")
    expect button.y + button.height - tab.bounding_box(canvas).y <= F64(height)
  }
}

// Whether the whole of this is in a window of this size, as the page is now scrolled.
fn is_in_window(tab: BrowserTab, target: Str, width: Int, height: Int) -> Bool {
  box = tab.bounding_box(target)
  0.0 <= box.x <= F64(width) - box.width and 0.0 <= box.y <= F64(height) - box.height
}

test "on a phone that's held sideways, the patio and the tools stay in sight as Undo is pressed" {
  set_time_limit(120s)
  tab = open_patio()
  tab.resize(844, 390, pixel_ratio: 2.0)
  wait(100ms)
  use_at(tab, :poke, 21)
  tab.click("Undo")
  wait(100ms)
  expect is_wholly_marked(tab, resting(21))
  for target in [canvas, "Hold", "Kink", "Step", "Poke", "Thumb", "Tape", "Undo"] {
    expect is_in_window(tab, target, 844, 390)
  }

  expect not tab.overflows_horizontally(css("html, button"))
}

test "on any screen and with any tool, the patio and all the buttons fit together, with their labels" {
  set_time_limit(4m)
  tab = open_blank_tab()

  // A touch screen has larger type.
  if each(false, true) { tab.add_touch_screen() }
  tab.visit("/")
  tab.set_frame_rate(10)
  var misfits = List<Text>()
  for (width, height) in [
    (568, 320), (640, 320), (667, 375), (740, 360), (844, 340), (844, 390), (932, 430), (960, 500),
    (960, 540), (992, 600), (1024, 400), (1280, 800), (320, 568), (320, 640), (390, 800),
    (768, 1024),
  ] {
    tab.resize(width, height)
    for tool in Tool.all {
      tab.press(tool.shortcut())
      boxes = tab.bounding_boxes(css("canvas, button"))
      top = boxes.map(box => box.y).min() else panic("there's a canvas")
      is_too_tall = boxes.any(box => box.y + box.height - top > F64(height))
      if is_too_tall or tab.overflows_horizontally(css("html, button")) {
        misfits.push("{tool.label} at {width} by {height}")
      }
    }
  }

  expect misfits == []
}

test "the four buttons' labels fit, on a laptop and on a phone" {
  tab = open_patio()
  for (width, height) in [(1280, 800), (390, 800), (320, 640)] {
    tab.resize(width, height)
    var edge = 0.0
    for label in ["Slow motion", "Sound", "Undo", "Start over"] {
      box = tab.bounding_box(label)
      expect edge <= box.x and box.width >= 44.0 and not tab.overflows_horizontally(label)
      edge = box.x + box.width
    }

    expect edge <= F64(width) and not tab.overflows_horizontally(css("html"))
  }
}

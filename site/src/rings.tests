// The rings of the mouse, the keyboard and Undo, and how labels keep off them.
import test_tabs { BrowserTab, wait }
import ./geometry { point }
import ./helpers {
  Twins, canvas, color_of, colors_round, has_whole_undo_ring, is_green, is_purple, is_ringed,
  open_patio, point_at, resting, use_at,
}
import ./plumbing { Place }

with test_tabs

test "the mouse rings the place that it would press, until it leaves" {
  tab = open_patio()
  point_at(tab, resting(30))
  wait(200ms)
  expect is_ringed(tab, resting(30))
  tab.hover("Start over")
  wait(200ms)
  expect not is_ringed(tab, resting(30))
}

test "a ring shows the cursor, which leaves the browser's own shortcuts alone" {
  tab = open_patio()
  tab.press_in(canvas, "ctrl+up")
  wait(200ms)
  expect not is_ringed(tab, resting(29))
  tab.press("up")
  wait(200ms)
  expect is_ringed(tab, resting(29))
}

test "the cursor's ring shows while the mouse rests on the hose" {
  tab = open_patio()
  point_at(tab, resting(45))
  tab.press_in(canvas, "left")
  wait(200ms)
  expect is_ringed(tab, resting(29))
}

test "in any order of keys and mouse moves, a ring shows where each would act" {
  set_time_limit(120s)
  tab = open_patio()

  // Even a dribble would slowly push the hose away from the mouse.
  tab.type("Spigot", "0")
  tab.press_in(canvas, "left")
  var by_key: Place = 29, is_mouse_near = false

  // Each kind of move follows each other kind at least once.
  for move in "key key near near away away key near key away near key".words() {
    match move {
      "key" => {
        tab.press("left")
        by_key -= 1
      }
      "near" => {
        point_at(tab, resting(42))
        is_mouse_near = true
      }
      else => {
        point_at(tab, point(300.0, 620.0))
        is_mouse_near = false
      }
    }

    wait(200ms)
    expect is_ringed(tab, resting(by_key))
    expect is_ringed(tab, resting(42)) == is_mouse_near
  }
}

// Whether Undo's purple ring is drawn round this place.
fn has_undo_ring(tab: BrowserTab, place: Place) -> Bool {
  is_purple(color_of(tab, resting(place) + point(30.0, 0.0)))
}

test "each place that Undo changes is ringed for a second, in slow motion too" {
  set_time_limit(120s)
  tab = open_patio()
  for place in [30, 20] { use_at(tab, :poke, place) }

  tab.type("Spigot", "0")
  tab.click("Slow motion")
  for expected in [(true, false), (true, true), (false, true), (false, false)] {
    tab.press("ctrl+z")
    wait(400ms)
    expect (has_undo_ring(tab, 20), has_undo_ring(tab, 30)) == expected
    wait(100ms)
  }

  tab.type("Spigot", "15")
  wait(200ms)
  expect is_green(color_of(tab, resting(20))) and is_green(color_of(tab, resting(30)))
}

test "Start over clears Undo's rings, and the next one has its whole second" {
  tab = open_patio()
  for place in [30, 20] { use_at(tab, :poke, place) }

  for _ in 0..2 { tab.click("Undo") }

  tab.click("Start over")
  wait(700ms)
  expect not has_undo_ring(tab, 20) and not has_undo_ring(tab, 30)
  use_at(tab, :poke, 25)
  tab.click("Undo")
  wait(800ms)
  expect has_undo_ring(tab, 25)
}

test "on a phone, a kink's label makes way for Undo's ring, and then comes back" {
  set_time_limit(120s)
  var twins = Twins()
  (width, height) = each((390, 800), (320, 640))
  twins.tab.resize(width, height, pixel_ratio: 2.0)
  twins.wait(100ms)
  twins.press(:poke, 21)
  twins.press(:kink, 33)
  twins.wait(2s)
  twins.tab.click("Undo")
  for _ in 0..3 {
    twins.wait(300ms)
    spot = twins.garden.hose.joints[21]
    expect has_whole_undo_ring(twins.tab, spot) and is_green(color_of(twins.tab, spot))
  }

  // The label is over that place again, in red with white letters.
  twins.wait(300ms)
  color = color_of(twins.tab, twins.garden.hose.joints[21])
  expect color.r >= 181 and color.r >= color.g
}

// On a small phone, with two kinks' labels, a leak's and the invitation all over the hose.
fn crowded_patio() -> Twins {
  var twins = Twins()
  twins.tab.resize(320, 640, pixel_ratio: 2.0)
  twins.wait(100ms)
  for place in [33, 48] { twins.press(:kink, place) }

  twins.wait(2s)
  twins
}

test "wherever Undo acts, no label hides any of its ring" {
  set_time_limit(120s)
  var twins = crowded_patio()
  for place in 1..=58 by 3 {
    twins.press(:poke, place)
    twins.tab.press("ctrl+z")
    _ = twins.garden.undo()
    twins.wait(100ms)
    expect (place, has_whole_undo_ring(twins.tab, twins.garden.hose.joints[place])) == (place, true)
  }
}

test "wherever the keyboard's cursor is, no label hides any of its ring" {
  set_time_limit(120s)
  var twins = crowded_patio()

  // The spray is drawn over this ring.
  twins.turn(0)
  twins.wait(1s)
  twins.tab.press("1")
  for place in reverse 0..30 {
    twins.tab.press_in(canvas, "left")
    twins.wait(100ms)
    ring = colors_round(twins.tab, twins.garden.hose.joints[place], 19.0)
    expect (place, ring.all(color => color.r > 200 and color.b > 200)) == (place, true)
  }
}

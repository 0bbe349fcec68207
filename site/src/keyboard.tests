import test_tabs { css, wait }
import ./helpers {
  canvas, click_at, color_of, flow_in_a_second, is_skin, open_blocked_patio, open_patio, press_keys,
  resting, summary_of,
}

with test_tabs

test "a digit picks a tool, the arrows pick a place, and Space steps on and off" {
  tab = open_patio()
  tab.press("3")
  expect tab.attribute("Step", "aria-pressed") == "true"
  for key in ["right", "right", "right", "left", "space"] { tab.press_in(canvas, key) }

  wait(500ms)
  expect tab.is_visible("A foot blocks the hose 3.0 m along. Nothing gets past it.")
  tab.press("space")
  wait(500ms)
  expect tab.is_visible("The nozzle is only dribbling.")
}

test "with Step, the cursor keeps five places from the other foot, and four from the spigot" {
  set_time_limit(120s)
  tab = open_patio()
  for (keys, meters) in [
    ("3 space right space", "2.8"),
    ("left space", "3.3"),
    ("left ".repeat(40) + "space", "0.4"),
  ] {
    press_keys(tab, keys)
    wait(500ms)
    expect summary_of(tab) == "A foot blocks the hose {meters} m along. Nothing gets past it."
  }
}

test "with the tape, the cursor goes straight to the leak" {
  tab = open_patio()
  for key in ["6", "left", "left", "enter"] { tab.press_in(canvas, key) }

  expect flow_in_a_second(tab) == [194, 194, 0]
}

test "the arrows carry a held hose, until the focus leaves or the mouse takes over" {
  tab = open_patio()
  for key in ["space", "down", "down", "down"] { tab.press_in(canvas, key) }

  goal = resting(30) + point(0.0, 72.0)
  wait(1s)
  expect is_skin(color_of(tab, goal))
  if each(true, false) { tab.press("tab") } else { click_at(tab, point(300.0, 650.0)) }
  wait(200ms)
  expect not is_skin(color_of(tab, goal))
}

test "Space lets go again, but not by repeating while it's held down" {
  tab = open_patio()
  tab.focus(canvas)
  tab.key_down("space")
  tab.key_repeat("space")
  tab.key_up("space")
  wait(300ms)
  expect is_skin(color_of(tab, resting(30)))
  tab.press("space")
  wait(300ms)
  expect not is_skin(color_of(tab, resting(30)))
}

test "on a tall screen, where the yard is turned, Down still carries the hose down the screen" {
  tab = open_patio()
  tab.resize(600, 1000)
  wait(200ms)
  for key in ["space", "down", "down"] { tab.press_in(canvas, key) }

  wait(1s)
  expect is_skin(color_of(tab, resting(30) + point(48.0, 0.0)))
}

test "a split can be thumbed, taped and reopened by keys, and the page says why tape won't stick" {
  set_time_limit(120s)
  tab = open_blocked_patio()
  wait(8200ms)
  expect tab.count(css(".chart .split")) == 1 and tab.count(css(".chart .blister")) == 0
  expect (tab.attribute(css(".chart .split"), "d") else "").starts_with("M187 51 ")

  // The pinhole passes 48 mL a second beside the split's 499, and 61 beside the thumbed 310.
  expect flow_in_a_second(tab) == [547, 0, 547]
  press_keys(tab, "5 right space")
  expect flow_in_a_second(tab) == [371, 0, 371]
  press_keys(tab, "space 6")
  wait(100ms)
  expect tab.count(css(".refusal")) == 0
  tab.press("space")
  expect tab.has_text(css(".refusal"), "Tape won't stick at 149 kPa.")
  expect tab.has_text(css(".refusal"), "Turn the spigot down, or kink or step behind the split.")
  tab.type("Spigot", "15")
  wait(100ms)
  press_keys(tab, "right space")
  expect tab.has_text(css(".refusal"), "Tape won't stick at 22 kPa.")
  tab.type("Spigot", "10")
  wait(100ms)
  expect tab.count(css(".refusal")) == 0 and tab.count(css(".chart .split")) == 1
  press_keys(tab, "right space")
  expect tab.count(css(".chart .split")) == 0

  // When the patch bursts, no tape has been refused yet.
  tab.type("Spigot", "100")
  wait(8200ms)
  expect tab.count(css(".refusal")) == 0 and tab.count(css(".chart .split")) == 1
  tab.type("Spigot", "0")
  wait(100ms)
  press_keys(tab, "right space")
  expect tab.count(css(".chart .split")) == 0
  press_keys(tab, "4 space")
  expect tab.count(css(".chart .split")) == 1
}

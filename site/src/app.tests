import test_tabs { css, wait }
import ./garden { first_pinhole }
import ./geometry { point }
import ./helpers { color_of, is_green, open_patio, resting }

with test_tabs

test "the hose is drawn where it lies, on a laptop and on a phone" {
  tab = open_patio()
  expect is_green(color_of(tab, resting(30)))
  tab.resize(390, 800, pixel_ratio: 3.0)
  wait(200ms)
  expect is_green(color_of(tab, resting(30)))
  expect not tab.overflows_horizontally(css("html"))
}

test "shutting the spigot turns the hose gray" {
  tab = open_patio()
  tab.type("Spigot", "0")
  wait(200ms)
  color = color_of(tab, resting(30))
  expect tab.is_visible("Shut") and color.r < 175 and color.g < color.r + 25
}

test "the leak leaves a dark patch beside it, which fades and then is gone" {
  set_time_limit(120s)
  tab = open_patio()
  patch = resting(first_pinhole) + point(25.0, 3.0)
  wait(2s)
  tab.type("Spigot", "0")
  wait(1s)
  wet = color_of(tab, patch).r
  wait(15s)
  damp = color_of(tab, patch).r
  wait(15s)
  expect wet + 15 < damp < 205 and color_of(tab, patch).r > 220
}

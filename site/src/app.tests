import test_tabs { css, wait }
import ./helpers { color_of, is_green, open_patio, resting }

with test_tabs

test "the hose is drawn where it lies, on a laptop and on a phone" {
  tab = open_patio()
  expect is_green(color_of(tab, resting(30)))
  tab.resize(390, 800, pixel_ratio: 3.0)
  wait(200ms)
  expect is_green(color_of(tab, resting(30)))
  expect not tab.overflows_horizontally(css("html"))
}

test "shutting the spigot turns the hose gray" {
  tab = open_patio()
  tab.type("Spigot", "0")
  wait(200ms)
  color = color_of(tab, resting(30))
  expect tab.is_visible("Shut") and color.r < 175 and color.g < color.r + 25
}

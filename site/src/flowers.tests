import test_tabs { BrowserTab, css, wait }
import ./garden { Garden }
import ./geometry { Circle, point, toward }
import ./helpers { carry_nozzle, color_of, is_green, open_patio, point_at, resting, run }
import ./plumbing { nozzle }

test "carrying the nozzle to any pot makes that one bloom" {
  pot = each(0..4)
  (center, middle) = (yard.pots[pot].center, point(500.0, 350.0))
  var garden = Garden()
  carry_nozzle(edit garden, center.mix(middle, 0.5), center.mix(middle, 0.17))
  run(edit garden, 5)
  expect garden.flowers.bloom(pot) == 1.0 and garden.flowers.count_in_bloom() == 1
}

test "a pot blooms at its 400th drop" {
  var flowers = Flowers()
  for _ in 0..399 { flowers.splash(yard.pots[1].center) }

  expect flowers.count_in_bloom() == 0 and 0.99 < flowers.bloom(1) < 1.0
  flowers.splash(yard.pots[1].center)
  expect flowers.count_in_bloom() == 1
}

fn has_green_leaves(tab: BrowserTab, pot: Circle) -> Bool {
  inside_rim = 0.8 * pot.radius
  [0.0, 2.4, 4.8].any(angle => is_green(color_of(tab, pot.center + toward(angle) * inside_rim)))
}

test "watering the pot behind the cat greens just that one, and chases the cat off" with test_tabs {
  set_time_limit(120s)
  tab = open_patio()
  cats_back = point(215.0, 108.0)
  expect color_of(tab, cats_back).b < 80
  tab.click("Thumb")
  point_at(tab, resting(nozzle))
  tab.pointer_down()
  for spot in [point(330.0, 190.0), point(230.0, 150.0), point(125.0, 95.0)] {
    point_at(tab, spot)
    wait(1s)
  }

  wait(4s)
  expect yard.pots.map(pot => has_green_leaves(tab, pot)) == [true, false, false, false]
  expect color_of(tab, cats_back).b > 130
  expect tab.count(css(".done")) == 1 and tab.has_text(css(".done"), "Wake the cat")
}

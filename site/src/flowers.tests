import ./garden { Garden }
import ./geometry { point }
import ./helpers { carry_nozzle, run }

test "carrying the nozzle to any pot makes that one bloom" {
  pot = each(0..4)
  (center, middle) = (yard.pots[pot].center, point(500.0, 350.0))
  var garden = Garden()
  carry_nozzle(edit garden, center.mix(middle, 0.5), center.mix(middle, 0.17))
  run(edit garden, 5)
  expect garden.flowers.bloom(pot) == 1.0 and garden.flowers.count_in_bloom() == 1
}

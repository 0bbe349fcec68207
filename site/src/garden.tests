import ./captions
import ./geometry { point }
import ./helpers { carry_nozzle, run }

test "each milliliter that has entered is a drop in the air, until the first one lands" {
  var garden = Garden()
  garden.spigot = 100
  for _ in 0..15 { garden.tick() }

  expect garden.plumbing.entered > 120 and garden.spray.drops.size == garden.plumbing.entered
  garden.spigot = 0
  run(edit garden, 2)
  expect garden.spray.drops.is_empty()
}

test "a loop that's pulled tight kinks the hose, and some slack lets it flow again" {
  var garden = Garden()
  carry_nozzle(edit garden, point(500.0, 350.0), point(875.0, 600.0))
  run(edit garden, 2)
  expect garden.plumbing.first_blockage() is not none
  expect captions.summary(garden).ends_with("Give it slack to clear it.")
  garden.meddling.move_hand(1, point(700.0, 500.0))
  run(edit garden, 2)
  expect garden.plumbing.first_blockage() is none
}

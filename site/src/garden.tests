import ./helpers { run }

test "each milliliter that has entered is a drop in the air, until the first one lands" {
  var garden = Garden()
  garden.spigot = 100
  for _ in 0..15 { garden.tick() }

  expect garden.plumbing.entered > 120 and garden.spray.drops.size == garden.plumbing.entered
  garden.spigot = 0
  run(edit garden, 2)
  expect garden.spray.drops.is_empty()
}

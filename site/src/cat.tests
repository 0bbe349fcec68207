test "the cat sleeps through a near miss" {
  var cat = Cat()
  cat.splash(cat.position + point(40.0, 0.0), point(300.0, 200.0), Wetness())
  expect not cat.is_running()
}

test "a running cat isn't turned by more drops" {
  var cat = Cat(), wetness = Wetness()
  cat.splash(cat.position, point(300.0, 200.0), wetness)
  cat.tick(edit wetness)
  cat.splash(cat.position, beds[2], wetness)
  for _ in 0..120 { cat.tick(edit wetness) }

  expect cat.position == beds[2]
}

test "a wet cat runs to the furthest dry bed, and leaves prints on the way" {
  var cat = Cat(), wetness = Wetness()
  wetness.dab(beds[2], 10.0)
  damp_before = wetness.cells.count(cell => cell > 0)
  cat.splash(cat.position, point(300.0, 200.0), wetness)
  for _ in 0..120 { cat.tick(edit wetness) }

  expect cat.position == beds[1] and not cat.is_running()
  expect wetness.cells.count(cell => cell > 0) > damp_before + 500
}

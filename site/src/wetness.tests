import ./plumbing { ticks_per_second }

const middle: Point = point(501.0, 301.0)

fn dry_for(edit wetness: Wetness, seconds: Int) {
  for _ in 0..seconds * ticks_per_second { wetness.dry() }
}

test "a mark dries from its edge inward" {
  var wetness = Wetness()
  edge = middle + point(8.0, 0.0)
  wetness.dab(middle, 10.0)
  expect (wetness.level_at(middle), wetness.level_at(edge)) == (105, 37)
  dry_for(edit wetness, 7)
  expect (wetness.level_at(middle), wetness.level_at(edge)) == (45, 0)
}

test "a puddle spreads, and is gone without a trace in half a minute" {
  var wetness = Wetness()
  for _ in 0..1000 { wetness.splash(middle) }

  expect wetness.level_at(middle + point(20.0, 0.0)) == 255
  dry_for(edit wetness, 30)
  expect wetness.cells.all(cell => cell == 0)
}

test "water on the lawn doesn't wrap round onto the patio" {
  var wetness = Wetness()
  wetness.splash(
    each(point(10.0, 300.0), point(990.0, 300.0), point(500.0, -4000.0), point(500.0, 690.0))
  )
  expect wetness.cells.all(cell => cell == 0)
}

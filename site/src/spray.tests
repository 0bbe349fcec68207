const eastward: Aim = Aim { position: point(0.0, 0.0), direction: point(1.0, 0.0) }

// Follows 50 mL until it's all down, and returns its greatest height and where it landed.
fn flight(pattern: Pattern, pressure: Pascals) -> (F64, List<Point>) {
  var spray = Spray(), top = 0.0, landed = List<Point>()
  spray.squirt(Jet { pattern, pressure, from: eastward, to: eastward }, 50)
  while not spray.drops.is_empty() {
    for drop in spray.drops { top = max(top, drop.height) }
    landed.append(spray.tick())
  }

  (top, landed)
}

test "every drop lands, once" (pattern: Pattern, pressure: Pascals) {
  expect flight(pattern, pressure).1.size == 50
}

test "a leak really leaps as high as its label says" {
  (pressure, meters) = each((100_000, 0.6), (400_000, 2.4))
  expect leap_meters(pressure).is_near(meters, 0.001)
  expect (flight(:fountain, pressure).0 / units_per_meter).is_near(meters, 0.02)
}

test "more pressure throws the stream further" {
  expect flight(:stream, 20_000).1.all(spot => 0.0 < spot.x < 100.0)
  expect flight(:stream, 150_000).1.all(spot => 175.0 < spot.x < 220.0)
}

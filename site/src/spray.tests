const eastward: Aim = Aim { position: point(0.0, 0.0), direction: point(1.0, 0.0) }

// Follows 50 mL until it's all down, and returns its greatest height and where it landed.
fn flight(pattern: Pattern, pressure: Pascals) -> (F64, List<Point>) {
  var spray = Spray(), top = 0.0, landed = List<Point>()
  spray.squirt(Jet { pattern, pressure, from: eastward, to: eastward }, 50)
  while not spray.drops.is_empty() {
    for drop in spray.drops { top = max(top, drop.height) }
    landed.append(spray.tick())
  }

  (top, landed)
}

test "every drop lands, once" (pattern: Pattern, pressure: Pascals) {
  expect flight(pattern, pressure).1.size == 50
}

test "a leak really leaps as high as its label says" {
  (pressure, meters) = each((100_000, 0.6), (400_000, 2.4))
  expect leap_meters(pressure).is_near(meters, 0.001)
  expect (flight(:fountain, pressure).0 / units_per_meter).is_near(meters, 0.02)
}

test "more pressure throws the stream further" {
  expect flight(:stream, 20_000).1.all(spot => 0.0 < spot.x < 100.0)
  expect flight(:stream, 150_000).1.all(spot => 175.0 < spot.x < 220.0)
}

// The jet moves 60 units south in a tick, and turns from east to south.
test "a swinging jet spreads its drops along the swing, in order" {
  southward = Aim { position: point(0.0, 60.0), direction: point(0.0, 1.0) }
  var spray = Spray()
  spray.squirt(Jet { pattern: :stream, pressure: 0, from: eastward, to: southward }, 6)
  for i, drop in spray.drops {
    expect 10.0 * F64(i) <= drop.position.y <= 10.0 * F64(i) + 20.0

    // With no pressure, its speed is all from the swing, which is 3,600 units a second.
    expect 0.0 < drop.velocity.y < 1800.0
  }

  spray = Spray()
  turned = Aim { ..southward, position: eastward.position }
  spray.squirt(Jet { pattern: :stream, pressure: 400_000, from: eastward, to: turned }, 6)
  (first, last) = (spray.drops[0].velocity, spray.drops[5].velocity)
  expect first.x > 3.0 * first.y and last.y > 3.0 * last.x
}

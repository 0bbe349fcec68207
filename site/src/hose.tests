// Runs the hose, and returns how far its nozzle traveled.
fn travel(edit hose: Hose, loads: Loads, seconds: Int) -> F64 {
  var traveled = 0.0
  for _ in 0..seconds * ticks_per_second {
    before = hose.joints[nozzle]
    hose.tick(loads)
    traveled += distance(before, hose.joints[nozzle])
  }

  traveled
}

// The same for two seconds, once the hose has had time to settle.
fn settled_travel(loads: Loads) -> F64 {
  var hose = Hose()
  _ = travel(edit hose, loads, 4)
  travel(edit hose, loads, 2)
}

test "the hose lies still at a trickle, and thrashes at full blast" {
  expect settled_travel(Loads { nozzle_flow: 100 }) < 10.0
  expect settled_travel(Loads { nozzle_flow: 500 }) > 1200.0
}

test "held by the middle it still whips, but held by the neck it's tame" {
  target = point(500.0, 350.0)
  expect settled_travel(Loads { nozzle_flow: 500, pulls: [Pull { place: 35, target }] }) > 1200.0

  // The nozzle still sways a little as it rolls.
  expect settled_travel(Loads { nozzle_flow: 500, pulls: [Pull { place: 58, target }] }) < 15.0
}

// The kink rule is proved for whatever this measures, so the measure is checked against geometry.
test "the bend is the angle at a corner, whichever way the hose lies or turns" {
  (degrees, lie) = (each(0, 1, 40, -41, 90, -120, 179), each(0.0, 1.0, 3.0, -2.0))
  var hose = Hose()
  for place in 1..section_count {
    angle = lie + if place > 30 { F64(degrees).to_radians() } else { 0.0 }
    hose.joints[place] = hose.joints[place - 1] + toward(angle) * link_length
  }

  for place in 0..section_count {
    expect hose.bend(place) == if place == 30 { degrees.abs() } else { 0 }
  }
}

test "a hand on the neck points the nozzle, and can't twist it hard enough to kink" {
  var hose = Hose()
  heading = each(point(0.0, 1.0), point(0.0, -1.0))
  pull = Pull { place: 58, target: point(600.0, 350.0), heading }
  _ = travel(edit hose, Loads { pulls: [pull] }, 3)
  expect hose.direction(nozzle).dot(heading) > 0.9
  for _ in 0..3 * ticks_per_second {
    hose.tick(Loads { pulls: [Pull { ..pull, heading: heading * -1.0 }] })
    for place in 0..section_count { expect hose.bend(place) <= 40 }
  }
}

// How fast the nozzle moves down the yard after one step, when the hose lies straight along `y`.
fn sideways_speed(y: F64, pulls: [Pull]) -> F64 {
  var hose = Hose()
  for place, edit joint in hose.joints { joint = point(60.0 + link_length * F64(place), y) }

  hose.step(Loads { nozzle_flow: 500, pulls })
  hose.velocity(nozzle).y
}

test "a running nozzle is nudged away from the edging, unless it's held" {
  expect sideways_speed(50.0, []) > 10.0 and sideways_speed(350.0, []).abs() < 1.0
  expect sideways_speed(50.0, [Pull { place: nozzle, target: point(900.0, 50.0) }]).abs() < 1.0
}

test "a fold settles at its angle, to either side" {
  var hose = Hose()
  degrees = each(90.0, -90.0)
  _ = travel(edit hose, Loads { folds: [Fold { place: 30, radians: degrees.to_radians() }] }, 2)
  expect hose.turn(30).to_degrees().is_near(degrees, 2.0)
  expect 88 <= hose.bend(30) <= 92
}

test "however it's yanked, the hose keeps its length and stays on the patio" {
  var hose = Hose()
  pull = Pull { place: each(2, 30, nozzle), target: each(point(5000.0, -900.0), point(0.0, 700.0)) }
  for _ in 0..2 * ticks_per_second {
    hose.tick(Loads { nozzle_flow: 500, pulls: [pull], obstacles: yard.pots })
    expect hose.joints[0] == yard.hose_start
    for place in 1..section_count {
      joint = hose.joints[place]
      expect distance(joint, hose.joints[place - 1]).is_near(link_length, 1.5)
      expect yard.onto_patio(joint, 0.0) == joint
      expect not yard.pots.any(pot => pot.contains(joint))
    }
  }
}

test "a split shoves the hose straight across itself, away from its gush" {
  var hose = Hose()
  place: Place = each(20, 23)
  for at, edit joint in hose.joints { joint = point(60.0 + link_length * F64(at), 350.0) }

  hose.step(Loads { gushes: [Gush { place, flow: 500 }] })
  expect hose.velocity(place).dot(hose.gush_direction(place)) < -10.0
  expect hose.velocity(place).x.abs() < 1.0
}

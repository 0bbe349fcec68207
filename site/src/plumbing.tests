type Act = poke(Place) | tape(Place) | handle(Place, Handling) | stamp(Place) | turn(Percent)

fn untouched() -> List<Handling> { List.filled(section_count, Handling {}) }

fn run_a_second(edit plumbing: Plumbing, spigot: Percent, handlings: [Handling]) {
  for _ in 0..ticks_per_second { plumbing.tick(spigot, handlings) }
}

test "a second at full blast is 500 mL, and at the faintest trickle 50" {
  (spigot, expected) = each((100, 500), (25, 250), (1, 50), (0, 0))
  var plumbing = Plumbing()
  run_a_second(edit plumbing, spigot, untouched())
  expect (plumbing.entered, plumbing.left_by_nozzle, plumbing.left_by_leaks)
    == (expected, expected, 0)
}

test "a leak of less than a milliliter a tick still gets its share" {
  var plumbing = Plumbing()
  plumbing.poke(30)
  for _ in 0..10 { run_a_second(edit plumbing, 4, untouched()) }

  expect plumbing.outflow(30) == 9
  expect 85 <= plumbing.left_by_leaks <= 95
}

// The claims allow each outlet to be short by a milliliter on every tick, which could starve one.
test "over a minute, each of many small leaks releases nearly what it draws" {
  var plumbing = Plumbing(), totals = List.filled(section_count, 0)
  spigot: Percent = each(1, 2, 15)
  for place in 1..each(3, 11, 41) { plumbing.poke(place) }

  for _ in 0..60 * ticks_per_second {
    plumbing.tick(spigot, untouched())
    for place, units in plumbing.released { totals[place] += units }
  }

  // The smallest leak draws 60 mL in that time.
  for place, total in totals { expect (total - 60 * plumbing.outflow(place)).abs() <= 20 }
}

test "tape stops a leak until it's poked again" {
  var plumbing = Plumbing()
  plumbing.poke(30)
  plumbing.tape(30)
  run_a_second(edit plumbing, 100, untouched())
  expect plumbing.left_by_leaks == 0
  plumbing.poke(30)
  run_a_second(edit plumbing, 100, untouched())
  expect plumbing.left_by_leaks > 0
}

test "the nozzle can't be poked or taped, and sound hose takes no tape" {
  var plumbing = Plumbing()
  plumbing.poke(nozzle)
  plumbing.tape(nozzle)
  plumbing.tape(10)
  expect plumbing == Plumbing()
}

test "turning up the spigot blows a kink open" {
  var plumbing = Plumbing(), handlings = untouched()
  handlings[30].bend = 70
  run_a_second(edit plumbing, 25, handlings)
  expect plumbing.first_blockage() == 30 and plumbing.outflow(nozzle) == 0
  run_a_second(edit plumbing, 100, handlings)
  expect plumbing.first_blockage() is none and plumbing.outflow(nozzle) == 500
}

// Behind a shut kink there's the whole supply: 396 kPa holds 119°, and 400 kPa holds 120°.
test "a shut kink opens only once the bend is more than 6° under the limit" {
  (spigot, bend, depth) =
    each((99, 119, 100), (99, 115, 100), (99, 113, 100), (99, 112, 95), (100, 113, 95))
  var plumbing = Plumbing(), handlings = untouched()
  handlings[30].bend = 150
  run_a_second(edit plumbing, spigot, handlings)
  handlings[30].bend = bend
  plumbing.tick(spigot, handlings)
  expect plumbing.sections[30].kink == depth
}

test "whatever is done, the water that enters follows the outlets' rates" (acts: [Act]) {
  var plumbing = Plumbing(), handlings = untouched(), spigot: Percent = 60, sixtieths = 0
  for act in acts {
    match act {
      :poke(place) => plumbing.poke(place)
      :tape(place) => plumbing.tape(place)
      :handle(place, handling) => handlings[place] = handling
      :stamp(place) => handlings[place].squash = 100
      :turn(percent) => spigot = percent
    }

    plumbing.tick(spigot, handlings)
    for place in 0..section_count { sixtieths += plumbing.outflow(place) }
    expect plumbing.entered == sixtieths / 60
  }
}

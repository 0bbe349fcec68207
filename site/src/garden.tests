import ./captions
import ./geometry { distance, point, turn_between }
import ./helpers { blistered, carry_nozzle, run }
import ./spray { Drop }
import ./tools { Tool }

// Runs one tick, and returns the drops that it launched, in order from the spigot to the nozzle.
fn fresh_drops(edit garden: Garden) -> List<Drop> {
  garden.tick()
  drops = garden.spray.drops
  drops[drops.size - garden.plumbing.released.sum()..]
}

// The angles, in degrees, between the hose's end and the drops that leave it in half a second.
fn angles_at_nozzle(edit garden: Garden) -> List<F64> {
  var angles = List<F64>()
  for _ in 0..30 {
    for drop in fresh_drops(edit garden) {
      angles.push(turn_between(garden.hose.direction(nozzle), drop.velocity).to_degrees().abs())
    }
  }

  angles
}

test "each milliliter that has entered is a drop in the air, until the first one lands" {
  var garden = Garden()
  garden.spigot = 100
  for _ in 0..15 { garden.tick() }

  expect garden.plumbing.entered > 120 and garden.spray.drops.size == garden.plumbing.entered
  garden.spigot = 0
  run(edit garden, 2)
  expect garden.spray.drops.is_empty()
}

test "every drop starts at the outlet that released it, however the hose thrashes" {
  var garden = Garden(), seen = Set<Int>()
  garden.spigot = each(15, 100)
  for place in [25, 44] { garden.poke(place) }

  for _ in 0..120 {
    before = copy garden.hose
    drops = fresh_drops(edit garden)
    var next = 0
    for place, released in garden.plumbing.released {
      // A drop has had up to a tick in which to fly, and the nozzle's brass is 10 units long.
      joint = garden.hose.joints[place]
      reach = distance(before.joints[place], joint) + if place == nozzle { 20.0 } else { 2.0 }
      expect drops[next..next + released].all(drop => distance(drop.position, joint) < reach)
      if released > 0 { _ = seen.add(place) }
      next += released
    }
  }

  expect seen == Set.of([first_pinhole, 25, 44, nozzle])
}

test "once the last drops are down, there's spray behind a blockage and none beyond it" {
  var garden = Garden()
  garden.spigot = 40
  Tool.tape.apply(edit garden, first_pinhole, 1)
  for place in [20, 45] { garden.poke(place) }

  each(Tool.kink, Tool.step).apply(edit garden, 32, 1)
  run(edit garden, 4)
  expect garden.spray.drops.size > 20
  expect garden.spray.drops.all(drop => distance(drop.position, garden.hose.joints[20]) < 70.0)
}

test "the nozzle throws a narrow stream straight ahead, and a fan while it's thumbed" {
  var garden = Garden()
  Tool.tape.apply(edit garden, first_pinhole, 1)
  Tool.hold.apply(edit garden, nozzle, 1)
  run(edit garden, 1)
  expect angles_at_nozzle(edit garden).all(angle => angle < 5.0)
  garden.meddling.let_go(1)
  Tool.thumb.apply(edit garden, nozzle, 1)
  fan = angles_at_nozzle(edit garden)
  expect fan.count(angle => angle > 5.0) > fan.size / 3 and fan.all(angle => angle < 35.0)
}

test "neighboring pinholes lean to opposite sides of the hose" {
  var garden = Garden()
  (place, side) = each((20, 1.0), (21, -1.0))
  garden.tape(first_pinhole)
  garden.poke(place)
  Tool.step.apply(edit garden, 30, 1)
  run(edit garden, 2)
  along = garden.hose.direction(place)
  expect garden.spray.drops.size > 10
  expect garden.spray.drops.all(drop => turn_between(along, drop.velocity) * side > 0.0)
}

test "a wet cat flees from the nozzle, and not from the drop" {
  var garden = Garden()

  // The nozzle lies on the right, so the furthest bed is the one on the left.
  garden.splash(garden.cat.position)
  run(edit garden, 2)
  expect garden.cat.position == point(125.0, 505.0)
}

// Runs one tick, and returns where drops landed during it.
fn landings(edit garden: Garden) -> List<Point> {
  var spray = copy garden.spray
  garden.tick()
  spray.tick()
}

test "a thrashing hose lands most of its water on the patio, and each drop marks where it fell" {
  var garden = Garden(), on_patio = 0, on_lawn = 0
  garden.spigot = 100
  for _ in 0..20 * 60 {
    for spot in landings(edit garden) {
      if yard.onto_patio(spot, 0.0) == spot {
        expect garden.wetness.level_at(spot) > 0
        on_patio += 1
      } else {
        on_lawn += 1
      }
    }
  }

  expect on_patio > 2 * on_lawn
  expect on_patio + on_lawn + garden.spray.drops.size == garden.plumbing.entered
}

fn travel_in_a_second(edit garden: Garden, place: Place) -> F64 {
  var traveled = 0.0
  for _ in 0..60 {
    before = garden.hose.joints[place]
    garden.tick()
    traveled += distance(before, garden.hose.joints[place])
  }

  traveled
}

test "a thrashing hose goes still when a foot cuts off its jet" {
  var garden = Garden()
  garden.spigot = 100
  run(edit garden, 2)
  expect travel_in_a_second(edit garden, nozzle) > 500.0
  Tool.step.apply(edit garden, 8, 1)
  run(edit garden, 5)
  expect travel_in_a_second(edit garden, nozzle) < 10.0
}

test "the hose can't be dragged into a pot" {
  var garden = Garden()
  Tool.hold.apply(edit garden, nozzle, 1)
  garden.meddling.move_hand(1, yard.pots[0].center)
  run(edit garden, 2)
  gap = distance(garden.hose.joints[nozzle], yard.pots[0].center) - yard.pots[0].radius
  expect 0.0 < gap < 15.0
}

test "a loop that's pulled tight kinks the hose, and some slack lets it flow again" {
  var garden = Garden()
  carry_nozzle(edit garden, point(500.0, 350.0), point(875.0, 600.0))
  run(edit garden, 2)
  expect garden.plumbing.first_blockage() is not none
  expect captions.summary(garden).ends_with("Give it slack to clear it.")
  garden.meddling.move_hand(1, point(700.0, 500.0))
  run(edit garden, 2)
  expect garden.plumbing.first_blockage() is none
}

test "the hose writhes at a split for as long as it gushes" {
  var garden = blistered(seconds: 7)
  expect travel_in_a_second(edit garden, 37) < 10.0
  for _ in 0..15 { expect travel_in_a_second(edit garden, 37) > 60.0 }

  Tool.step.apply(edit garden, 20, 1)
  run(edit garden, 4)
  expect travel_in_a_second(edit garden, 37) < 10.0
}

test "a split gushes across the hose, and fans out under a thumb" {
  var garden = blistered(seconds: 9), drop_count = 0, stray_count = 0
  is_thumbed = each(false, true)
  Tool.tape.apply(edit garden, first_pinhole, 1)
  (if is_thumbed { Tool.thumb } else { Tool.hold }).apply(edit garden, 37, 1)
  run(edit garden, 1)
  for _ in 0..120 {
    for drop in fresh_drops(edit garden) {
      // The gush has no direction as it swings over the top.
      if drop.velocity.length() < 300.0 { continue }
      across = turn_between(garden.hose.direction(37), drop.velocity).to_degrees().abs()
      expect 50.0 < across < 130.0 and distance(drop.position, garden.hose.joints[37]) < 25.0
      drop_count += 1
      if (across - 90.0).abs() > 7.0 { stray_count += 1 }
    }
  }

  expect drop_count > 400 and (stray_count > drop_count / 4) == is_thumbed
}

test "a split's gush paints the patio, and can water a pot or wake the cat" {
  var garden = blistered(seconds: 9), on_patio = 0
  garden.tape(first_pinhole)
  run(edit garden, 2)
  for spot in landings(edit garden) {
    if garden.wetness.level_at(spot) > 0 { on_patio += 1 }
  }

  expect on_patio > 0

  // A kink keeps the nozzle dry, and unlike a foot it lets the split be carried about.
  Tool.step.apply(edit garden, 40, 1)
  Tool.kink.apply(edit garden, 50, 1)
  run(edit garden, 1)
  (bloom, bed) = (garden.flowers.bloom(0), copy garden.cat.position)
  Tool.hold.apply(edit garden, 37, 1)
  for spot in [point(200.0, 150.0), point(100.0, 240.0), point(240.0, 100.0), bed] {
    garden.meddling.move_hand(1, spot)
    run(edit garden, 3)
  }

  expect garden.flowers.bloom(0) > bloom and garden.cat.position != bed
}

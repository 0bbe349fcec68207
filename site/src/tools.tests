import ./garden { first_pinhole }
import ./geometry { distance, point }
import ./helpers { blistered, growth, is_near_kilopascals, patched, run, run_ticks, wall_at }
import ./plumbing { nozzle, section_count }
import ./section

test "a pin goes through tape, which takes no thumb" {
  var garden = Garden()
  Tool.tape.apply(edit garden, first_pinhole, 1)
  expect not presses.suits(:thumb, garden, first_pinhole)
  Tool.poke.apply(edit garden, first_pinhole, 1)
  run(edit garden, 1)
  expect garden.plumbing.left_by_leaks > 0
}

test "a hand holds one place, and a place takes one hand" {
  var garden = Garden()
  for (place, id) in [(20, 1), (30, 1), (30, 2), (40, 3)] {
    Tool.hold.apply(edit garden, place, id)
  }

  expect garden.meddling.hands.map(hand => (hand.place, hand.id)) == [(30, 1), (40, 3)]
}

test "a hand can't reach past the edging" {
  var garden = Garden()
  Tool.hold.apply(edit garden, 30, 1)
  garden.meddling.move_hand(1, point(2000.0, -500.0))
  expect garden.meddling.hand(1)?.target == point(959.0, 41.0)
}

test "a tie folds the hose the way that it already curves" {
  var garden = Garden()
  (place, degrees) = each((5, -150.0), (20, 150.0))
  expect garden.hose.turn(place) * degrees > 0.0
  Tool.kink.apply(edit garden, place, 1)
  run(edit garden, 2)
  expect garden.hose.turn(place).to_degrees().is_near(degrees, 5.0)
}

test "untying one of two folds, or lifting one of two feet, leaves the other" {
  var garden = Garden()
  tool = each(Tool.kink, Tool.step)
  (freed, left) = each((20, 40), (40, 20))
  for place in [20, 40] { tool.apply(edit garden, place, 1) }

  run(edit garden, 1)
  tool.apply(edit garden, freed, 1)
  run(edit garden, 2)
  expect garden.plumbing.first_blockage() == left
}

test "a foot chokes the nozzle little by little, and is planted in a fifth of a second" {
  var garden = Garden()
  garden.spigot = 100
  garden.tick()
  Tool.step.apply(edit garden, 30, 1)
  for _ in 0..13 {
    before = garden.plumbing.outflow(nozzle)
    garden.tick()
    expect garden.plumbing.outflow(nozzle) < before
  }

  expect garden.plumbing.first_blockage() == 30
}

test "a thumb stops a leak only while it's there, and the other leak gains" {
  var garden = Garden()
  Tool.poke.apply(edit garden, 20, 1)
  run(edit garden, 1)
  before = garden.plumbing.pressures[20]
  Tool.thumb.apply(edit garden, first_pinhole, 1)
  run(edit garden, 1)
  expect garden.plumbing.outflow(first_pinhole) == 0 and garden.plumbing.pressures[20] > before
  garden.meddling.let_go(1)
  run(edit garden, 1)
  expect garden.plumbing.outflow(first_pinhole) > 0 and garden.plumbing.pressures[20] == before
}

test "just holding a leak doesn't stop it" {
  var garden = Garden()
  Tool.hold.apply(edit garden, first_pinhole, 1)
  run(edit garden, 1)
  expect garden.plumbing.outflow(first_pinhole) > 0
}

test "a kink or a foot chokes all that's beyond it, and the leak behind it leaps higher" {
  tool = each(Tool.kink, Tool.step)
  var garden = Garden()
  garden.spigot = 100
  Tool.poke.apply(edit garden, 45, 1)
  run(edit garden, 1)
  before = garden.plumbing.pressures[first_pinhole]
  tool.apply(edit garden, 30, 1)
  run(edit garden, 1)
  expect garden.plumbing.first_blockage() == 30
  expect garden.plumbing.outflow(45) == 0 and garden.plumbing.outflow(nozzle) == 0
  expect garden.plumbing.pressures[first_pinhole] > before * 2
  tool.apply(edit garden, 30, 1)
  run(edit garden, 1)
  expect garden.plumbing.pressures[first_pinhole] == before
}

test "a hard yank kinks a limp hose with no tie, and it springs back" {
  var garden = Garden()
  Tool.hold.apply(edit garden, 10, 1)
  garden.meddling.move_hand(1, point(100.0, 50.0))
  run(edit garden, 2)
  expect garden.plumbing.first_blockage() == 1
  garden.meddling.let_go(1)
  run(edit garden, 2)
  expect garden.plumbing.first_blockage() is none
}

test "the hose thrashes beside a foot that's coming down, but doesn't move under it" {
  var garden = Garden()
  garden.spigot = 100
  run(edit garden, 2)
  before = copy garden.hose
  Tool.step.apply(edit garden, 45, 1)
  for _ in 0..10 { garden.tick() }

  expect garden.hose.joints[45] == before.joints[45]
  expect distance(garden.hose.joints[nozzle], before.joints[nozzle]) > 20.0
}

test "a hand can't drag the hose out from under a foot until it's lifted" {
  var garden = Garden()
  under_foot = copy garden.hose.joints[30]
  Tool.step.apply(edit garden, 30, 1)
  Tool.hold.apply(edit garden, 36, 1)
  garden.meddling.move_hand(1, point(500.0, 650.0))
  run(edit garden, 1)
  expect garden.hose.joints[30] == under_foot
  Tool.step.apply(edit garden, 30, 1)
  run(edit garden, 1)
  expect distance(garden.hose.joints[30], under_foot) > 100.0
}

test "a third step moves the foot that has stood longest" {
  var garden = Garden()
  for place in [10, 20, 30] { Tool.step.apply(edit garden, place, 1) }

  expect garden.meddling.feet.map(foot => foot.place) == [20, 30]
}

test "a hose with everything on it at once stays in one piece" {
  var garden = Garden()
  garden.spigot = 100
  garden.meddling.fold = each(60, 150)
  for place in 0..section_count {
    for tool in [Tool.kink, Tool.step] { tool.apply(edit garden, place, 1) }
  }

  // All ten fingers pull at one place.
  for id in 0..10 {
    Tool.hold.apply(edit garden, 29, id)
    garden.meddling.move_hand(id, point(500.0, 600.0))
  }

  run(edit garden, 3)
  joints = garden.hose.joints
  for place in 1..section_count {
    expect 10.0 < distance(joints[place], joints[place - 1]) < 18.0
  }
}

type Finger = Int where 0 <= it <= 2
type Move = press(Tool, Place, Finger) | drag(Finger, u8, u8) | lift(Finger) | turn(section.Percent)

fn play_without_tearing(edit garden: Garden, moves: [Move]) {
  for move in moves {
    match move {
      :press(tool, place, finger) => tool.apply(edit garden, place, finger)
      :drag(finger, x, y) => garden.meddling.move_hand(finger, point(F64(x), F64(y)) * 4.0)
      :lift(finger) => garden.meddling.let_go(finger)
      :turn(opening) => garden.spigot = opening
    }

    for _ in 0..6 { garden.tick() }

    joints = garden.hose.joints
    for at in 1..section_count { expect 10.0 < distance(joints[at], joints[at - 1]) < 18.0 }
  }
}

test "no way of playing tears the hose" (moves: [Move; 12]) {
  set_time_limit(120s)
  var garden = Garden()
  garden.spigot = 100
  play_without_tearing(edit garden, moves)
}

test "nor does any way of playing with a split that's gushing" (moves: [Move; 12]) {
  set_time_limit(120s)
  var garden = blistered(seconds: 4)
  Tool.poke.apply(edit garden, 37, 1)
  play_without_tearing(edit garden, moves)
}

test "a hose that's burst over and over gushes from every split, and stays in one piece" {
  set_time_limit(120s)
  var garden = blistered(seconds: 9)
  Tool.step.apply(edit garden, 40, 1)

  // A foot that seals the first split bursts the hose behind that, while there's room to.
  while garden.plumbing.splits()[0] > 3 {
    place = garden.plumbing.splits()[0]
    Tool.step.apply(edit garden, place, 1)
    run(edit garden, 9)
    Tool.step.apply(edit garden, place, 1)
  }

  play_without_tearing(edit garden, List.filled(30, Move.turn(100)))
  water = garden.plumbing
  expect water.splits().size == 11 and water.splits().all(place => water.outflow(place) > 0)
}

test "a thumb narrows a split, and a foot seals it" {
  var garden = blistered(seconds: 9)
  Tool.thumb.apply(edit garden, 37, 1)
  run(edit garden, 1)
  expect (garden.plumbing.outflow(37) - 310).abs() <= 3
  garden.meddling.let_go(1)
  if each(true, false) { Tool.step.apply(edit garden, 40, 1) }
  Tool.step.apply(edit garden, 37, 1)
  garden.tick()
  expect garden.plumbing.outflow(37) == 0 and garden.plumbing.pressures[37] > 100_000
}

test "tape sticks to a split at 15 kPa, but not at 22 or 149" {
  var garden = blistered(seconds: 9)
  for (spigot, kilopascals) in [(100, 149), (15, 22), (10, 15)] {
    garden.spigot = section.Percent(spigot)
    garden.tick()
    expect is_near_kilopascals(garden, 37, kilopascals)
    expect garden.plumbing.refuses_tape(37) == (spigot > 10)
    Tool.tape.apply(edit garden, 37, 1)
    expect wall_at(garden, 37) == if spigot > 10 { :split } else { :patched }
  }
}

test "with a foot or a kink behind it, a split takes tape at full blast" {
  var garden = blistered(seconds: 9)
  each(Tool.step, Tool.kink).apply(edit garden, 20, 1)
  run(edit garden, 2)
  expect garden.plumbing.outflow(37) == 0 and garden.plumbing.blister?.place == 17
  Tool.tape.apply(edit garden, 37, 1)
  expect wall_at(garden, 37) == :patched
}

test "a pin makes a pinhole of a small blister, and bursts a big one at once" {
  var garden = blistered(seconds: 3)
  Tool.poke.apply(edit garden, 37, 1)
  expect wall_at(garden, 37) == :holed and garden.plumbing.blister is none
  garden.tick()
  expect garden.plumbing.blister?.place == 36 and growth(garden) == 1
  run(edit garden, 5)
  Tool.poke.apply(edit garden, 36, 1)
  expect wall_at(garden, 36) == :split and garden.plumbing.blister is none
}

test "a blister is big enough for the pin to burst from just 4 seconds' growth" {
  var garden = blistered()
  ticks = each(239, 240)
  run_ticks(edit garden, ticks - 1)
  Tool.poke.apply(edit garden, 37, 1)
  expect wall_at(garden, 37) == if ticks == 240 { :split } else { :holed }
}

test "a pin reopens a patch, with or without a small blister, and does nothing to a split" {
  var garden = patched()
  if each(true, false) {
    Tool.thumb.apply(edit garden, nozzle, 1)
    run(edit garden, 1)
    expect garden.plumbing.blister?.place == 37
  }

  Tool.poke.apply(edit garden, 37, 2)
  expect wall_at(garden, 37) == :split and garden.plumbing.blister is none
  before = copy garden.plumbing
  Tool.poke.apply(edit garden, 37, 2)
  expect garden.plumbing == before
}

test "the second foot can stand on a blister beside the first, but not on the bare hose there" {
  var garden = blistered(seconds: 2)
  for place in [36, 38, 37] { Tool.step.apply(edit garden, place, 1) }

  run(edit garden, 1)
  expect garden.meddling.feet.map(foot => foot.place) == [40, 37] and growth(garden) == 60
}

import ./captions
import ./garden { first_pinhole }
import ./geometry { point }
import ./helpers { blistered, carry_nozzle }

fn play(edit garden: Garden, edit dares: Dares, spigot: Percent, seconds: Int) {
  garden.spigot = spigot
  for _ in 0..seconds * plumbing.ticks_per_second {
    garden.tick()
    dares.watch(garden)
  }
}

test "a dribble earns nothing, and then each dare is earned by doing it" {
  var garden = Garden(), dares = Dares()
  play(edit garden, edit dares, 15, 20)
  expect dares.done.size == 0
  play(edit garden, edit dares, 100, 3)
  Tool.hold.apply(edit garden, 40, 1)
  play(edit garden, edit dares, 100, 1)
  expect dares.done.has(:thrash) and not dares.done.has(:tame)
  Tool.hold.apply(edit garden, 57, 1)
  play(edit garden, edit dares, 100, 1)
  expect dares.done.has(:tame) and not dares.done.has(:leap)
  Tool.step.apply(edit garden, 30, 1)
  play(edit garden, edit dares, 100, 1)
  expect dares.done.has(:leap)
}

test "a near miss earns no dare" {
  var garden = Garden(), dares = Dares()

  // The nozzle is strong, but it's held still, and the spigot isn't quite full.
  Tool.hold.apply(edit garden, 58, 1)
  play(edit garden, edit dares, 99, 2)
  expect not dares.done.has(:thrash) and not dares.done.has(:tame)

  // Behind a foot the leak gets 80 / 80.712 of the supply. That's 1.998 m at 84%, and 2.02 at 85%.
  Tool.step.apply(edit garden, 30, 2)
  play(edit garden, edit dares, 84, 1)
  expect not dares.done.has(:leap)
  play(edit garden, edit dares, 85, 1)
  expect dares.done.has(:leap)
}

test "a very leaky hose earns neither its thrashing nor its catching until a leak is plugged" {
  var garden = Garden(), dares = Dares()
  for place in [4, 8, 16, 20, 24, 28, 32, 36] { Tool.poke.apply(edit garden, place, 1) }

  for is_plugged in [false, true] {
    if is_plugged { Tool.tape.apply(edit garden, 36, 1) }
    play(edit garden, edit dares, 100, 5)
    Tool.hold.apply(edit garden, 58, 1)
    play(edit garden, edit dares, 100, 1)
    expect (garden.plumbing.outflow(nozzle) >= 340) == is_plugged
    expect dares.done.has(:thrash) == is_plugged and dares.done.has(:tame) == is_plugged
    garden.meddling.let_go(1)
  }
}

test "a leak that falls just short of 2 meters is labeled 1.9 m" {
  var garden = Garden(), dares = Dares()
  Tool.step.apply(edit garden, 30, 1)
  play(edit garden, edit dares, 84, 1)
  expect captions.captions(garden).map(caption => caption.text) == ["1.9 m"]
  expect not dares.done.has(:leap)
}

test "at every setting, the label and the list agree with how high the leak leaps" {
  var garden = Garden(), dares = Dares()
  if each(true, false) { Tool.step.apply(edit garden, 30, 1) }
  for spigot in 1..=100 {
    garden.spigot = spigot
    garden.tick()
    dares.watch(garden)
    label = captions.captions(garden).last() else panic("the leak is labeled")
    labeled = label.text.strip_suffix(" m")?.to_float() else panic("it gives a height")
    meters = spray.leap_meters(garden.plumbing.pressures[first_pinhole])
    expect labeled - 0.000001 < meters < labeled + 0.1
    expect dares.done.has(:leap) == (labeled >= 2.0)
  }
}

test "a kink that opens because a leak was plugged wasn't blown open by the spigot" {
  var garden = Garden(), dares = Dares()
  for place in 2..28 { garden.poke(place) }

  garden.meddling.fold = 65
  Tool.kink.apply(edit garden, 30, 1)
  play(edit garden, edit dares, 100, 2)
  expect garden.plumbing.first_blockage() == 30
  for place in 2..28 { garden.tape(place) }

  play(edit garden, edit dares, 100, 1)
  expect garden.plumbing.sections[30].kink == 0 and not dares.done.has(:unkink)
}

test "a kink counts as blown open only if its fold wasn't eased" {
  var garden = Garden(), dares = Dares()
  first_fold: section.Degrees = each(65, 150)
  garden.meddling.fold = first_fold
  Tool.kink.apply(edit garden, 30, 1)
  play(edit garden, edit dares, 15, 2)
  garden.meddling.fold = 65
  play(edit garden, edit dares, 100, 2)
  expect dares.done.has(:unkink) == (first_fold == 65)
}

// Ties a fold at 30, beyond a foot that keeps all the pressure from it.
fn tie_beyond_a_foot(edit garden: Garden) {
  garden.meddling.fold = 65
  Tool.step.apply(edit garden, 20, 1)
  Tool.kink.apply(edit garden, 30, 1)
}

test "a kink counts as blown open even if it was once shut at full blast" {
  var garden = Garden(), dares = Dares()
  tie_beyond_a_foot(edit garden)
  play(edit garden, edit dares, 100, 2)
  Tool.step.apply(edit garden, 20, 1)
  play(edit garden, edit dares, 15, 2)
  expect garden.plumbing.first_blockage() == 30
  play(edit garden, edit dares, 100, 2)
  expect dares.done.has(:unkink)
}

test "a kink that opens because a foot was lifted wasn't blown open by the spigot" {
  var garden = Garden(), dares = Dares()
  tie_beyond_a_foot(edit garden)
  for spigot in [15, 100] { play(edit garden, edit dares, spigot, 2) }

  Tool.step.apply(edit garden, 20, 1)
  play(edit garden, edit dares, 100, 2)
  expect garden.plumbing.sections[30].kink == 0 and not dares.done.has(:unkink)
}

test "a kink too gentle to shut the hose can be blown open too" {
  var garden = Garden(), dares = Dares()
  garden.meddling.fold = 50
  Tool.kink.apply(edit garden, 30, 1)
  play(edit garden, edit dares, 15, 2)
  expect 0 < garden.plumbing.sections[30].kink < 100
  play(edit garden, edit dares, 100, 2)
  expect dares.done.has(:unkink)
}

test "a kink is blown open by a spigot that's turned slowly, too" {
  var garden = Garden(), dares = Dares()
  garden.meddling.fold = each(50, 65)
  Tool.kink.apply(edit garden, 30, 1)
  play(edit garden, edit dares, 15, 1)
  for spigot in 16..=100 {
    garden.spigot = spigot
    for _ in 0..6 {
      garden.tick()
      dares.watch(garden)
    }
  }

  expect dares.done.has(:unkink)
}

type Move = shut | dribble | blast | step

test "a kink counts as blown open just when turning up the spigot clears it" (moves: [Move; 6]) {
  set_time_limit(120s)
  var garden = Garden(), dares = Dares(), is_earned = false
  garden.meddling.fold = each(50, 60)
  Tool.kink.apply(edit garden, 30, 1)
  play(edit garden, edit dares, 15, 1)
  for move in moves {
    (was_kinked, old_spigot) = (garden.plumbing.sections[30].kink > 0, garden.spigot)
    match move {
      :shut => garden.spigot = 0
      :dribble => garden.spigot = 15
      :blast => garden.spigot = 100
      :step => Tool.step.apply(edit garden, 20, 1)
    }

    play(edit garden, edit dares, garden.spigot, 1)
    has_cleared = was_kinked and garden.plumbing.sections[30].kink == 0
    if has_cleared and garden.spigot > old_spigot { is_earned = true }
    expect dares.done.has(:unkink) == is_earned
  }
}

test "the pots count only once all four are in bloom" {
  var garden = Garden(), dares = Dares()
  middle = point(500.0, 350.0)

  // Starting from the nearest pot throws no loop in the hose, which would kink when pulled tight.
  for i in [1, 2, 3, 0] {
    pot = yard.pots[i]
    expect not dares.done.has(:water_pots)
    carry_nozzle(edit garden, pot.center.mix(middle, 0.5), pot.center.mix(middle, 0.2))
    play(edit garden, edit dares, 15, 6)
  }

  expect dares.done.has(:water_pots)
}

test "the hose counts as burst by pressure or by a pin, but not when a blister makes a pinhole" {
  var garden = blistered(seconds: each(2, 5)), dares = Dares()
  play(edit garden, edit dares, 100, 1)
  expect not dares.done.has(:burst)
  if each(true, false) {
    Tool.poke.apply(edit garden, 37, 1)
    play(edit garden, edit dares, 100, 1)
    expect dares.done.has(:burst) == (garden.plumbing.sections[37].wall == :split)
  }

  play(edit garden, edit dares, 100, 8)
  expect dares.done.has(:burst)
}

// As play.use_tool does.
fn use_tool(edit garden: Garden, edit dares: Dares, tool: Tool, place: Place) {
  dares.watch_tool(tool, garden, place)
  tool.apply(edit garden, place, 1)
}

test "a patch counts only if the spigot is fully open as the tape sticks" {
  var garden = blistered(seconds: 9), dares = Dares()
  (taped_at, then) = each((10, 100), (99, 100), (100, 100), (100, 0))

  // Neither tape that won't stick nor tape on a pinhole counts.
  for place in [37, first_pinhole] { use_tool(edit garden, edit dares, :tape, place) }

  if taped_at > 10 { Tool.step.apply(edit garden, 20, 1) }
  play(edit garden, edit dares, taped_at, 1)
  expect not dares.done.has(:patch)

  // Nor does another tool, on a split that would take tape.
  use_tool(edit garden, edit dares, :poke, 37)
  play(edit garden, edit dares, taped_at, 1)
  expect not dares.done.has(:patch)
  use_tool(edit garden, edit dares, :tape, 37)
  play(edit garden, edit dares, then, 1)
  expect garden.plumbing.sections[37].wall == :patched
  expect dares.done.has(:patch) == (taped_at == 100)
}

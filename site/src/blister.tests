import ./garden { Garden, first_pinhole }
import ./helpers { blistered, growth, is_near_kilopascals, patched, run, run_ticks }
import ./plumbing { nozzle }
import ./spray { leap_decimeters }
import ./tools { Tool }

// Where a blister would start in this hose, if it had this pressure all along it.
fn start_in(sections: [Section], pressure: Pascals) -> Place? {
  after_tick(none, sections, List.filled(section_count, pressure))?.place
}

fn sound_hose() -> List<Section> { plumbing.Plumbing().sections }

test "sound rubber is strained from just 350 kPa, and brass never is" {
  expect start_in(sound_hose(), 349_999) is none
  expect start_in(sound_hose(), 350_000) == 58
  var sections = sound_hose()
  wall = each(section.Wall.holed, section.Wall.taped, section.Wall.split)
  for place in 1..=58 { sections[place].wall = wall }

  expect start_in(sections, 400_000) is none
}

test "a patch is strained from just 280 kPa, and the furthest one gives before sound rubber" {
  var sections = sound_hose()
  for place in [10, 20] { sections[place].wall = :patched }

  expect start_in(sections, 279_999) is none
  expect start_in(sections, each(280_000, 400_000)) == 20
}

test "a blister keeps three places from a foot, a tie or a kink, on either side" {
  var sections = sound_hose()
  (pinched, expected) = each((58, 55), (56, 53), (55, 58), (60, 57))
  sections[pinched] = each(
    Section { kink: 5 },
    Section { handling: section.Handling { squash: 8 } },
    Section { handling: section.Handling { is_tied: true } },
  )
  expect start_in(sections, 400_000) == expected
}

test "behind a foot at full blast, a blister starts, and bursts after 8 seconds" {
  var garden = blistered()
  expect garden.plumbing.blister == Blister { place: 37 }
  run_ticks(edit garden, 474)
  expect garden.plumbing.blister?.place == 37 and garden.plumbing.sections[37].wall == :sound
  expect is_near_kilopascals(garden, 37, 397) and garden.plumbing.outflow(37) == 0
  expect leap_decimeters(garden.plumbing.pressures[first_pinhole]) == 23
  run_ticks(edit garden, 12)
  expect garden.plumbing.sections[37].wall == :split

  before = garden.plumbing.left_by_leaks
  for _ in 0..20 * ticks_per_second {
    garden.tick()
    water = garden.plumbing
    expect is_near_kilopascals(garden, 37, 149) and (water.outflow(37) - 499).abs() <= 3
    expect leap_decimeters(water.pressures[first_pinhole]) == 11 and water.released[nozzle] == 0
    expect water.blister is none and water.entered == water.left_by_nozzle + water.left_by_leaks
  }

  leaking = garden.plumbing.outflow(37) + garden.plumbing.outflow(first_pinhole)
  expect garden.plumbing.left_by_leaks - before == 20 * leaking
}

test "behind a foot, a leak can leap 2 meters at 88% with no blister, but not at 89%" {
  var garden = Garden()
  Tool.step.apply(edit garden, 40, 1)
  garden.spigot = 88
  for _ in 0..60 * ticks_per_second {
    garden.tick()
    expect garden.plumbing.blister is none
  }

  expect is_near_kilopascals(garden, 37, 349)
  expect leap_decimeters(garden.plumbing.pressures[first_pinhole]) == 20
  garden.spigot = 89
  garden.tick()
  expect is_near_kilopascals(garden, 37, 353) and garden.plumbing.blister?.place == 37
}

test "four more pinholes, or only a thumb on the nozzle, leave too little pressure for a blister" {
  var garden = Garden()
  garden.spigot = 100
  if each(true, false) {
    for place in [5, 8, 15, 18] { Tool.poke.apply(edit garden, place, 1) }

    Tool.step.apply(edit garden, 40, 1)
  } else {
    Tool.tape.apply(edit garden, first_pinhole, 1)
    Tool.thumb.apply(edit garden, nozzle, 1)
  }

  for _ in 0..10 * ticks_per_second {
    garden.tick()
    expect garden.plumbing.blister is none
  }

  expect 333_000 <= garden.plumbing.pressures[0] <= 336_000
}

test "a blister shrinks as fast as it grew, and then grows on from there" {
  var garden = blistered(seconds: 6)
  garden.spigot = 50
  run(edit garden, 2)
  expect growth(garden) == full_growth / 2
  garden.spigot = 100
  run(edit garden, 4)
  expect garden.plumbing.sections[37].wall == :sound
  garden.tick()
  expect garden.plumbing.sections[37].wall == :split
}

test "a blister that shrinks away leaves sound rubber" {
  var garden = blistered(seconds: 6)
  garden.spigot = 50
  run_ticks(edit garden, 359)
  expect growth(garden) == 1
  garden.tick()
  expect garden.plumbing.blister is none and garden.plumbing.sections[37].wall == :sound
}

test "a 150° fold at full blast blisters the hose, and a 100° fold doesn't" {
  var garden = Garden()
  garden.spigot = 100
  garden.meddling.fold = each(100, 150)
  Tool.kink.apply(edit garden, 33, 1)
  run(edit garden, 3)
  expect garden.plumbing.blister?.place == if garden.meddling.fold == 150 { some(30) } else { none }
}

test "a blister stays where it is, and shrinks under a foot or beyond one" {
  var garden = blistered(seconds: 4)
  Tool.step.apply(edit garden, 40, 1)
  Tool.step.apply(edit garden, each(20, 37), 1)
  run(edit garden, 1)
  expect garden.plumbing.blister == Blister { place: 37, growth: 3 * ticks_per_second }
}

test "a foot behind a split dries it and blisters the hose again, so there can be several" {
  var garden = blistered(seconds: 9)
  Tool.step.apply(edit garden, 20, 1)
  run(edit garden, 9)
  expect garden.plumbing.outflow(37) == 0 and garden.plumbing.outflow(17) > 500
  Tool.step.apply(edit garden, 20, 1)
  run(edit garden, 1)
  expect garden.plumbing.outflow(37) > 250 and garden.plumbing.outflow(17) > 250
}

test "a patch holds with the nozzle open, but blisters and bursts when it's thumbed" {
  var garden = patched()
  expect is_near_kilopascals(garden, 37, 168)
  for _ in 0..60 * ticks_per_second {
    garden.tick()
    expect garden.plumbing.blister is none and garden.plumbing.released[37] == 0
  }

  Tool.thumb.apply(edit garden, nozzle, 1)
  run(edit garden, 8)
  expect is_near_kilopascals(garden, 37, 291) and garden.plumbing.blister?.place == 37
  expect garden.plumbing.sections[37].wall == :patched
  garden.tick()
  expect garden.plumbing.sections[37].wall == :split
}

// The pressure is highest at the spigot while any water still gets past the foot.
test "a blister can start far behind a foot, if only that part is strained as it comes down" {
  var garden = Garden()
  garden.spigot = 98
  Tool.step.apply(edit garden, 40, 1)
  while garden.plumbing.blister is none { garden.tick() }

  expect garden.plumbing.pressures[6] >= 350_000 and garden.plumbing.pressures[7] < 350_000
  run(edit garden, 1)
  expect garden.plumbing.blister?.place == 6
}

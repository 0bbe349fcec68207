import ./garden { first_pinhole }
import ./geometry { point }
import ./helpers { blistered, run }
import ./meddling
import ./tools { Tool }

const advice = "Turn the spigot down or free the flow to relieve the blister."

fn words(garden: Garden) -> List<Text> { captions(garden).map(caption => caption.text) }

// 396 kPa is left behind the kink. That holds 40 + 396 / 5 degrees, and lifts water 2.376 m.
test "a kink and the leak behind it are labeled, and the dry leak beyond it isn't" {
  var garden = Garden()
  garden.spigot = 100
  Tool.poke.apply(edit garden, 45, 1)
  Tool.kink.apply(edit garden, 30, 1)
  run(edit garden, 3)
  bend = garden.hose.bend(30)
  expect 148 <= bend <= 150
  expect words(garden) == [
    "Blister swelling\n31% to bursting",
    "Kinked: 100% shut, bent {bend}°\npressure holds 119°",
    "2.3 m",
  ]
  expect summary(garden) == "A kink blocks the hose 2.8 m along. Nothing gets past it. {advice}"

  // With the nozzle and both leaks running, the first has 190 kPa.
  garden.meddling.fold = 40
  run(edit garden, 4)
  expect words(garden)[0].starts_with("Open: ") and words(garden)[1] == "1.1 m"
}

// Shutting raised the pressure behind it, but not by the 6° that it takes to reopen.
test "a kink that the pressure almost opens says what it would take" {
  var garden = Garden()
  garden.meddling.fold = 116
  Tool.kink.apply(edit garden, 30, 1)
  run(edit garden, 2)
  garden.spigot = 100
  run(edit garden, 2)
  expect words(garden)[1] == "Kinked: 100% shut, bent 116°\neases below 113°"
}

fn degrees_in(label: Str) -> List<Int> {
  label.words().list().filter_map(word => word.cut_text("°").0.to_int())
}

data Setting { spigot: section.Percent, fold: section.Degrees }

test "the figures on a kink's label explain what it does next" (settings: [Setting; 3]) {
  var garden = Garden()
  Tool.kink.apply(edit garden, 8, 1)
  for setting in settings {
    garden.spigot = setting.spigot
    garden.meddling.fold = setting.fold.clamp(20, meddling.sharpest_fold)
    for _ in 0..30 {
      label = about_bend(garden, 8).text
      [bend, limit] = degrees_in(label) else panic("a label has two figures")
      was = garden.plumbing.sections[8].kink
      garden.tick()
      (now, next_bend) = (garden.plumbing.sections[8].kink, garden.hose.bend(8))
      if label.contains("eases below") {
        expect (now < was) == (next_bend < limit)
      } else {
        expect (now > was) == (next_bend > limit and was < 100)
        expect bend > limit or not label.starts_with("Kinked")
      }
    }
  }
}

test "a kink is labeled as soon as it starts to form, even with no tie on it" {
  var garden = Garden()
  Tool.hold.apply(edit garden, 10, 1)
  garden.meddling.move_hand(1, point(100.0, 50.0))
  for _ in 0..120 {
    garden.tick()
    kink_count = garden.plumbing.sections.count(section => section.kink > 0)
    expect words(garden).count(text => text.starts_with("Kinked: ")) == kink_count
  }

  expect garden.plumbing.first_blockage() == 1
}

test "the summary explains a thumb on the nozzle, but not one on a leak" {
  var garden = Garden()
  place: Place = each(first_pinhole, nozzle)
  Tool.thumb.apply(edit garden, place, 1)
  garden.tick()
  expect summary(garden).starts_with("Your thumb") == (place == nozzle)
}

test "the summary names the blockage that's nearest to the spigot" {
  var garden = Garden()
  Tool.kink.apply(edit garden, 30, 1)
  Tool.step.apply(edit garden, 15, 1)
  run(edit garden, 2)
  expect summary(garden) == "A foot blocks the hose 1.4 m along. Nothing gets past it."
}

test "two folds shut the hose at the first, and both open when the Fold is eased" {
  var garden = Garden()
  run(edit garden, 1)
  for place in [20, 40] { Tool.kink.apply(edit garden, place, 1) }

  run(edit garden, 2)
  expect words(garden).count(text => text.starts_with("Kinked: 100% shut")) == 2
  expect summary(garden) == "A kink blocks the hose 1.9 m along. Nothing gets past it."
  garden.meddling.fold = 30
  run(edit garden, 2)
  expect words(garden).count(text => text.starts_with("Open: bent 30°")) == 2
  expect summary(garden) == "The nozzle is only dribbling."
}

test "a pinhole on a shut kink still sprays and is labeled, and the next one is dry" {
  var garden = Garden()
  run(edit garden, 1)
  Tool.tape.apply(edit garden, first_pinhole, 1)
  for place in [30, 31] { Tool.poke.apply(edit garden, place, 1) }

  Tool.kink.apply(edit garden, 30, 1)
  garden.spigot = 60
  run(edit garden, 2)
  water = garden.plumbing
  expect (water.outflow(30), water.outflow(31), water.outflow(nozzle)) == (54, 0, 0)
  expect words(garden)[1..] == ["1.4 m"]
}

test "the summary follows the spigot" {
  (spigot, word) = each((0, "shut"), (15, "dribbling"), (35, "starting"), (60, "thrash"))
  var garden = Garden()
  garden.spigot = spigot
  garden.tick()
  expect summary(garden).contains(word)
}

test "a 100° fold at full blast settles part shut, and its label and the summary say so" {
  var garden = Garden()
  garden.spigot = 100
  garden.meddling.fold = 100
  Tool.kink.apply(edit garden, 33, 1)
  run(edit garden, 3)
  expect garden.plumbing.sections[33].kink == 65
  expect (garden.plumbing.pressures[0] - 320_000).abs() <= 2000
  expect words(garden)[0].starts_with("Kinked: 65% shut, bent ")
  expect summary(garden) == "A part-shut kink 3.1 m along is holding water back from the nozzle."
}

test "a kink's label gives its depth on each tick, and the summary names it until it's shut" {
  var garden = Garden(), depths = Set<Int>()
  Tool.kink.apply(edit garden, 30, 1)
  for _ in 0..60 {
    garden.tick()
    depth = garden.plumbing.sections[30].kink
    _ = depths.add(depth)
    expect about_bend(garden, 30).text.starts_with("Kinked: {depth}% shut, ") == (depth > 0)
    expect summary(garden).starts_with("A part-shut kink 2.8 m along") == (0 < depth < 100)
  }

  expect depths.size == 21
}

test "of two part-shut kinks, the summary names the deeper" {
  var garden = Garden()
  Tool.kink.apply(edit garden, 45, 1)
  for _ in 0..8 { garden.tick() }

  Tool.kink.apply(edit garden, 15, 1)
  while garden.plumbing.sections[15].kink == 0 { garden.tick() }

  expect summary(garden).starts_with("A part-shut kink 4.2 m along")
}

test "a blister's label says how near bursting it is, and the summary how to relieve it" {
  var garden = blistered(seconds: 6)
  expect words(garden)[0] == "Blister swelling\n75% to bursting"
  expect summary(garden).ends_with(advice)

  // Either half of the advice works.
  if each(true, false) { garden.spigot = 50 } else { Tool.step.apply(edit garden, 40, 1) }
  run(edit garden, 2)
  expect words(garden)[0] == "Blister shrinking\n50% to bursting"
  expect summary(garden).ends_with(". The blister is shrinking.")
  run(edit garden, 4)
  expect not summary(garden).contains("blister")
}

test "a split is labeled with its pressure and not a leap, or with why tape won't stick" {
  garden = blistered(seconds: 9)
  expect words(garden) == ["Split: 149 kPa", "1.1 m"]
  expect captions(garden, refused: 37).map(caption => caption.text)
    == ["Tape won't stick at 149 kPa.\nIt needs less than 20 kPa.", "1.1 m"]
}

test "the summary names the splits that take the nozzle's water, and not a dry one" {
  var garden = blistered(seconds: 9)
  stealing = "A split 3.5 m along is stealing the water."
  expect summary(garden) == "A foot blocks the hose 3.7 m along. Nothing gets past it. {stealing}"
  Tool.step.apply(edit garden, 40, 1)
  for spigot in [15, 100] {
    garden.spigot = spigot
    garden.tick()
    expect summary(garden) == stealing
  }

  Tool.step.apply(edit garden, 20, 1)
  run(edit garden, 1)
  expect summary(garden) == "A foot blocks the hose 1.9 m along. Nothing gets past it. {advice}"
  run(edit garden, 8)
  Tool.step.apply(edit garden, 20, 1)
  garden.tick()
  expect summary(garden) == "2 splits are stealing the water."
}

import ./section { Handling }

type Place = Int where 1 <= it <= 59

fn hose_with_holes(holes: [Place]) -> List<Section> {
  var sections = List.filled(61, Section {})
  for hole in holes { sections[hole].wall = :holed }
  sections[60].wall = :nozzle
  sections
}

// The resistances add up to 0.64 + 60 × 0.006 + 0.6 = 1.6, and √(400,000 / 1.6) is 500.
test "a sound hose at full blast carries 500 mL a second" {
  sections = hose_with_holes([])
  pressures = pressures_along(sections, 100)
  expect (pressures[0], pressures[30], pressures[60]) == (240_000, 195_000, 150_000)
  expect outflow(sections[60], pressures[60]) == 500
}

// Half a bore adds 0.4 × 3 to the resistance, and √(400,000 / 2.8) is 378.
test "half a kink slows the nozzle without stopping it" {
  var sections = hose_with_holes([])
  sections[30].kink = 50
  expect outflow(sections[60], pressures_along(sections, 100)[60]) == 378
}

test "a blocked hose holds the whole mains pressure behind the blockage" {
  var sections = hose_with_holes([])
  sections[30].kink = 100
  pressures = pressures_along(sections, 100)
  expect (pressures[0], pressures[30], pressures[31]) == (400_000, 400_000, 0)
}

test "a pinhole or a split on a shut kink counts as behind it" {
  var sections = hose_with_holes([])
  sections[30] = Section { wall: each(section.Wall.holed, section.Wall.split), kink: 100 }
  expect outflow(sections[30], pressures_along(sections, 100)[30]) > 0
}

test "a kink raises the pressure behind it, and lowers it beyond" (holes: [Place], at: Place) {
  var sections = hose_with_holes(holes)
  before = pressures_along(sections, 100)
  sections[at].kink = each(30, 70, 100)
  after = pressures_along(sections, 100)
  for i in 0..=at { expect after[i] > before[i] }
  for i in at + 1..61 { expect after[i] < before[i] }
}

test "a thumb on one outlet raises the pressure at all the others" (holes: [Place], hole: Place) {
  var sections = hose_with_holes(holes)
  sections[hole].wall = :holed
  before = pressures_along(sections, 100)
  sections[each(hole, 60)].handling = Handling { is_thumbed: true }
  after = pressures_along(sections, 100)
  for i in 0..61 { expect after[i] > before[i] }
}

data Pinch { at: Place, kink: Percent }

// This works forward from the flows, where the code works backward from the resistances.
test "each section loses the pressure that its flow costs" (holes: [Place], pinches: [Pinch; 3]) {
  spigot: Percent = each(1, 30, 100)
  var sections = hose_with_holes(holes)
  for pinch in pinches { sections[pinch.at].kink = min(pinch.kink, 95) }

  pressures = pressures_along(sections, spigot)
  expect pressures[0] > 0
  var passing = (F64(pressures[60]) / 0.6).sqrt()
  for at in reverse 0..60 {
    narrowing = 100.0 / F64(100 - sections[at].kink)
    cost = (0.006 + 0.4 * (narrowing * narrowing - 1.0)) * passing * passing

    // Pressures are whole pascals, so the flows are known only roughly where there are few.
    if pressures[60] >= 1000 {
      expect F64(pressures[at] - pressures[at + 1]).is_near(cost, 1.0 + 0.02 * cost)
    }

    if sections[at].wall == :holed { passing += (F64(pressures[at]) / 80.0).sqrt() }
  }
}

test "the faintest trickle reaches every outlet of a hose that's all holes" {
  sections = hose_with_holes(List.filled_by(59, i => i + 1))
  pressures = pressures_along(sections, 1)
  for at in 1..=60 { expect outflow(sections[at], pressures[at]) > 0 }
}

test "every outlet flows, and together they take what the spigot passes" (holes: [Place]) {
  spigot: Percent = each(5, 40, 100)
  sections = hose_with_holes(holes)
  pressures = pressures_along(sections, spigot)
  rates = List.filled_by(61, i => Int(outflow(sections[i], pressures[i])))
  outlet_count = Set.of(holes).size + 1
  expect rates.count(rate => rate > 0) == outlet_count

  // Each outlet's rate is rounded to the nearest milliliter.
  through_spigot = (F64(4000 * spigot - pressures[0]) / 0.64).sqrt()
  expect (F64(rates.sum()) - through_spigot).abs() <= 0.51 * F64(outlet_count)
}

import ./garden { first_pinhole }
import ./geometry { point }
import ./helpers { run }
import ./plumbing { nozzle }

test "a press finds the nearest place that suits the tool" {
  garden = Garden()
  beside_hole = garden.hose.joints[first_pinhole + 2]
  expect Tool.poke.place_near(garden, beside_hole) == first_pinhole + 2
  expect Tool.tape.place_near(garden, beside_hole) == first_pinhole
  expect Tool.thumb.place_near(garden, garden.hose.joints[nozzle - 2]) == nozzle
  expect Tool.tape.place_near(garden, garden.hose.joints[30]) is none
  expect Tool.hold.place_near(garden, point(300.0, 650.0)) is none
}

test "a thumb stops a leak only while it's there, and the other leak gains" {
  var garden = Garden()
  Tool.poke.apply(edit garden, 20, 1)
  run(edit garden, 1)
  before = garden.plumbing.pressures[20]
  Tool.thumb.apply(edit garden, first_pinhole, 1)
  run(edit garden, 1)
  expect garden.plumbing.outflow(first_pinhole) == 0 and garden.plumbing.pressures[20] > before
  garden.meddling.let_go(1)
  run(edit garden, 1)
  expect garden.plumbing.outflow(first_pinhole) > 0 and garden.plumbing.pressures[20] == before
}

test "just holding a leak doesn't stop it" {
  var garden = Garden()
  Tool.hold.apply(edit garden, first_pinhole, 1)
  run(edit garden, 1)
  expect garden.plumbing.outflow(first_pinhole) > 0
}

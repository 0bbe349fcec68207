fn bent_for(ticks: Int, bend: Degrees, pressure: Pascals, kink: Percent = 0) -> Section {
  var section = Section { kink }
  for _ in 0..ticks { section = section.handled(Handling { bend }, pressure) }

  section
}

expect bend_limit(0) == 40
expect bend_limit(200_000) == 80
expect bend_limit(400_000) == 120

test "a right angle kinks a limp hose shut, but not a full one" {
  expect bent_for(20, 90, 0).is_blocked()
  expect bent_for(20, 90, 400_000).kink == 0
}

test "a bend that only ties with the pressure makes no kink" {
  expect bent_for(20, 80, 200_000).kink == 0
  expect bent_for(1, 81, 200_000).kink == 5
}

test "a kink stays until the bend has clearly eased" {
  expect bent_for(20, 74, 200_000, kink: 60).kink == 60
  expect bent_for(20, 73, 200_000, kink: 60).kink == 0
}

test "a kink takes a third of a second to shut, and as long to clear" {
  expect bent_for(19, 150, 0).kink == 95 and bent_for(20, 150, 0).kink == 100
  expect bent_for(19, 0, 0, kink: 100).kink == 5 and bent_for(20, 0, 0, kink: 100).kink == 0
}

test "the tighter of a kink and a foot sets the opening" {
  expect Section { kink: 30, handling: Handling { squash: 80 } }.opening() == 20
  expect Section { kink: 90, handling: Handling { squash: 80 } }.opening() == 10
}

test "only an uncovered pinhole leaks" {
  expect Section { wall: :holed }.is_leaking()
  expect not Section { wall: each(Wall.sound, Wall.taped) }.is_leaking()
  expect not Section { wall: :holed, handling: Handling { is_thumbed: true } }.is_leaking()
  expect not Section { wall: :holed, handling: Handling { squash: 10 } }.is_leaking()
}

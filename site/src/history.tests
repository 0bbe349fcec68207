import ./garden { Garden, first_pinhole }
import ./helpers { blistered, growth, patched, run, wall_at }
import ./plumbing { nozzle }
import ./section { Percent }
import ./tools { Tool }

fn walls(garden: Garden) -> List<Wall> { garden.plumbing.sections.map(section => section.wall) }

fn use_tools(edit garden: Garden, presses: [(Tool, Place)]) {
  for (tool, place) in presses { tool.apply(edit garden, place, 1) }
}

test "a new hose has nothing to take back, and keeps its pinhole" {
  var garden = Garden()
  expect garden.undo() is none and wall_at(garden, first_pinhole) == :holed
}

test "closing a pinhole gives the nozzle its water back, and the marks dry as usual" {
  var garden = Garden()
  garden.spigot = 60
  garden.tick()
  expect garden.plumbing.outflow(nozzle) == 370
  Tool.poke.apply(edit garden, 30, 1)
  garden.tick()
  expect garden.plumbing.outflow(nozzle) == 351
  run(edit garden, 5)

  before = copy garden
  expect garden.undo() == 30 and walls(garden) == walls(Garden())
  expect garden.plumbing.left_by_leaks == before.plumbing.left_by_leaks
  expect garden.spray.drops == before.spray.drops and garden.wetness.cells == before.wetness.cells
  garden.tick()
  expect garden.plumbing.outflow(nozzle) == 370 and garden.undo() is none

  garden.spigot = 0
  run(edit garden, 10)
  expect garden.wetness.cells.any(cell => cell > 0)
  run(edit garden, 25)
  expect garden.wetness.cells.all(cell => cell == 0)
}

test "tape comes off the pinhole that the hose came with, which then stays open" {
  var garden = Garden()
  garden.spigot = 60
  Tool.tape.apply(edit garden, first_pinhole, 1)
  garden.tick()
  expect garden.plumbing.outflow(nozzle) == 387
  for undone in [some(first_pinhole), none] {
    expect garden.undo() == undone
    garden.tick()
    expect garden.plumbing.outflow(first_pinhole) == 39
  }
}

test "pokes and tape are taken back one at a time, from the latest" {
  var garden = Garden()
  use_tools(edit garden, [(:poke, 20), (:tape, 20), (:poke, 20), (:poke, 25)])
  expect garden.undo() == 25 and wall_at(garden, 25) == :sound and wall_at(garden, 20) == :holed
  for wall in [Wall.taped, Wall.holed, Wall.sound] {
    expect garden.undo() == 20 and wall_at(garden, 20) == wall
  }

  expect garden.undo() is none
}

test "a press that changed nothing doesn't count, and nor do the other tools" {
  var garden = Garden()
  use_tools(edit garden, [(:poke, 20), (:poke, 20), (:poke, first_pinhole), (:poke, nozzle)])
  use_tools(edit garden, [(:tape, 30), (:hold, 35), (:kink, 45), (:step, 50), (:thumb, 20)])
  meddling = copy garden.meddling
  expect garden.undo() == 20 and garden.undo() is none
  expect walls(garden) == walls(Garden()) and garden.meddling == meddling
}

test "a closed pinhole blisters like any sound rubber" {
  var garden = Garden()
  use_tools(edit garden, [(:poke, 37), (:step, 40)])
  garden.spigot = 80
  run(edit garden, 1)
  expect garden.undo() == 37
  run(edit garden, 1)
  expect garden.plumbing.first_blockage() == 40 and garden.plumbing.blister is none
  garden.spigot = 100
  garden.tick()
  expect garden.plumbing.blister?.place == 37

  // The poke is over and done with, so it can't be taken back again to mend the split.
  run(edit garden, 9)
  expect garden.undo() is none and wall_at(garden, 37) == :split
}

test "a pinhole in a small blister closes to plain rubber, and the next blister stays" {
  var garden = blistered(seconds: 3)
  Tool.poke.apply(edit garden, 37, 1)
  run(edit garden, 1)
  expect garden.undo() == 37 and wall_at(garden, 37) == :sound
  expect garden.plumbing.blister?.place == 36 and growth(garden) == 60
}

test "a burst, a patch and a reopened patch are passed over, for the press before them" {
  var garden = blistered(seconds: 5)
  (presses, wall) = each((1, Wall.split), (2, Wall.patched), (3, Wall.split))
  Tool.poke.apply(edit garden, 50, 1)
  garden.spigot = 0
  garden.tick()
  for tool in [Tool.poke, Tool.tape, Tool.poke][..presses] { tool.apply(edit garden, 37, 1) }

  expect garden.undo() == 50 and garden.undo() is none
  expect wall_at(garden, 50) == :sound and wall_at(garden, 37) == wall
}

// These are the first pinhole, plain rubber, the blister or patch, and where the next one starts.
table Spot | place: Place {
  first    | 12
  plain    | 20
  weak     | 37
  beside   | 36
}

type Move = poke(Spot) | tape(Spot) | press(Tool, Spot) | turn(Percent) | undo

// The model keeps a picture of every wall from before each press that counts. It shows splits and
// patches as plain rubber, since those aren't Undo's to change.
test "however the hose is played, Undo goes back through its pinholes in order" (
  has_patch: Bool,
  moves: [Move; 24],
) {
  set_time_limit(120s)
  var garden = if has_patch { patched() } else { blistered(seconds: 5) }
  var pictures = List<List<Wall>>()
  for move in moves {
    before = walls(garden)
    match move {
      :poke(spot) => Tool.poke.apply(edit garden, spot.place, 1)
      :tape(spot) => Tool.tape.apply(edit garden, spot.place, 1)
      :press(tool, spot) => tool.apply(edit garden, spot.place, 1)
      :turn(opening) => garden.spigot = opening
      :undo => _ = garden.undo()
    }

    if move == :undo {
      expect pinholes_of(walls(garden)) == (pictures.pop() else pinholes_of(before))
      expect tears_of(walls(garden)) == tears_of(before)
    } else if pinholes_of(walls(garden)) != pinholes_of(before) {
      pictures.push(pinholes_of(before))
    }

    garden.tick()
  }

  for _ in pictures { expect garden.undo() is not none }

  expect garden.undo() is none and pinholes_of(walls(garden)) == pinholes_of(walls(Garden()))
}

fn pinholes_of(all: [Wall]) -> List<Wall> {
  all.map(wall => if wall is :holed | :taped { wall } else { :sound })
}

fn tears_of(all: [Wall]) -> List<Wall> {
  all.map(wall => if wall is :split | :patched { wall } else { :sound })
}

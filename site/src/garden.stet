// The whole scene as one plain value, which moves on a tick at a time.
import ./cat { Cat }
import ./flowers { Flowers }
import ./geometry { Point, toward }
import ./hose { Hose, Loads }
import ./meddling { Meddling }
import ./plumbing { Place, Plumbing, nozzle, section_count }
import ./section { Handling, Percent }
import ./spray { Aim, Jet, Pattern, Spray }
import ./wetness { Wetness }
import ./yard

pub const first_pinhole: Place = 12

pub type Garden {
  pub spigot: Percent = 15,
  pub meddling: Meddling = Meddling(),
  pub readonly hose: Hose = Hose(),
  pub plumbing: Plumbing = Plumbing(),
  pub readonly spray: Spray = Spray(),
  pub readonly wetness: Wetness = Wetness(),
  pub readonly flowers: Flowers = Flowers(),
  pub readonly cat: Cat = Cat(),
}

// It starts with a dribble and one leak, so that there's something to see at once.
pub fn Garden.new() -> Garden {
  var garden = Garden {}
  garden.plumbing.poke(first_pinhole)
  garden
}

pub fn Garden.tick(edit self) {
  before = copy @hose
  @meddling.tick()
  @hose.tick(@loads())
  @plumbing.tick(@spigot, List.filled_by(section_count, place => @handling(place)))
  @wetness.dry()
  @cat.tick(edit @wetness)
  for landing in @spray.tick() { @splash(landing) }
  for place in 0..section_count {
    milliliters = @plumbing.released[place]
    if milliliters > 0 { @spray.squirt(@jet(place, before), milliliters) }
  }
}

fn Garden.splash(edit self, landing: Point) {
  @wetness.splash(landing)
  @flowers.splash(landing)
  @cat.splash(landing, @hose.joints[nozzle], @wetness)
}

fn Garden.loads(self) -> Loads {
  Loads {
    nozzle_flow: @plumbing.outflow(nozzle),
    pulls: @meddling.pulls(),
    folds: @meddling.folds(),
    pinned: @meddling.feet.map(foot => foot.place),
    obstacles: yard.pots,
  }
}

fn Garden.handling(self, place: Place) -> Handling {
  Handling {
    bend: @hose.bend(place),
    squash: @meddling.squash(place),
    is_thumbed: @meddling.is_thumbed(place),
  }
}

fn Garden.jet(self, place: Place, before: Hose) -> Jet {
  Jet {
    pattern: pattern_of(place == nozzle, @plumbing.sections[place].handling.is_thumbed),
    pressure: @plumbing.pressures[place],
    from: aim_of(before, place),
    to: aim_of(@hose, place),
  }
}

table pattern_of(is_nozzle: Bool, is_thumbed: Bool) -> Pattern {
  true  | false => :stream
  true  | true  => :fan
  false | _     => :fountain
}

// The nozzle points along the hose, and the pinholes lean to alternate sides of it.
fn aim_of(hose: Hose, place: Place) -> Aim {
  along = hose.direction(place)
  if place == nozzle {
    return Aim { position: hose.joints[place] + along * 10.0, direction: along }
  }

  side = if place % 2 == 0 { 1.0 } else { -1.0 }
  Aim { position: hose.joints[place], direction: along.rotate(toward(0.7 * side)) }
}

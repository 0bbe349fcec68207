// The whole scene as one plain value, which moves on a tick at a time.
import ./hose { Hose, Loads }
import ./plumbing { Place, Plumbing, nozzle, section_count }
import ./section { Handling, Percent }
import ./yard

pub const first_pinhole: Place = 12

pub type Garden {
  pub spigot: Percent = 15,
  pub readonly hose: Hose = Hose(),
  pub readonly plumbing: Plumbing = Plumbing(),
}

// It starts with a dribble and one leak, so that there's something to see at once.
pub fn Garden.new() -> Garden {
  var garden = Garden {}
  garden.plumbing.poke(first_pinhole)
  garden
}

pub fn Garden.tick(edit self) {
  @hose.tick(@loads())
  @plumbing.tick(@spigot, List.filled_by(section_count, place => @handling(place)))
}

fn Garden.loads(self) -> Loads {
  Loads { nozzle_flow: @plumbing.outflow(nozzle), obstacles: yard.pots }
}

fn Garden.handling(self, place: Place) -> Handling { Handling { bend: @hose.bend(place) } }

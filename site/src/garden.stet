// The whole scene as one plain value, which moves on a tick at a time.
import ./cat { Cat }
import ./flowers { Flowers }
import ./geometry { Point }
import ./history { Press, leads_to, press_and_note }
import ./hose { Gush, Hose, Loads }
import ./jets { jet_at }
import ./meddling { Meddling }
import ./plumbing {
  Place, Plumbing, blisters_by_the_rule, differ_only_in_walls, nozzle, section_count,
}
import ./section { Handling, Percent }
import ./spray { Spray }
import ./tick_rules
import ./wetness { Wetness }
import ./yard

pub const first_pinhole: Place = 12

pub type Garden {
  pub spigot: Percent = 15,
  pub meddling: Meddling = Meddling(),
  pub readonly hose: Hose = Hose(),
  pub readonly plumbing: Plumbing = Plumbing(),
  pub readonly spray: Spray = Spray(),
  pub readonly wetness: Wetness = Wetness(),
  pub readonly flowers: Flowers = Flowers(),
  pub readonly cat: Cat = Cat(),
  // What Undo can take back, with the latest last.
  pub readonly history: List<Press> = [],
}
  claim every method except [tick] { differ_only_in_walls(old @plumbing, @plumbing) }
  // Nothing else can split the hose, mend it or touch its blister.
  claim every method except [tick, poke, tape, undo] { identical(@plumbing, old @plumbing) }
  claim every method except [poke, tape, undo] { identical(@history, old @history) }
  claim leads_to(@history, @plumbing.sections)
  // The pinhole that the hose came with is always there, though it may be under tape.
  claim @plumbing.sections[12].wall is :holed | :taped
  claim every press in @history { press.place != 12 or press.found != :sound }
  // No blister or split can come between a press and its undoing.
  claim every press in @history { @plumbing.sections[press.place].wall is :holed | :taped }
  // A pinhole closes only with the first press at its place, so none is left over for sound rubber.
  claim every later, press in @history {
    every earlier in 0..later {
      @history[earlier].place != press.place or press.found != :sound
    }
  }

// It starts with a dribble and one leak, so that there's something to see at once.
pub fn Garden.new() -> Garden {
  claim result.history.is_empty()

  var plumbing = Plumbing()
  plumbing.poke(first_pinhole)
  Garden { plumbing }
}

pub fn Garden.poke(edit self, place: Place) {
  press_and_note(Plumbing.poke, place, edit @plumbing, edit @history)
}

pub fn Garden.tape(edit self, place: Place) {
  press_and_note(Plumbing.tape, place, edit @plumbing, edit @history)
}

// Takes back the latest press that it can, and returns the place that it changed.
pub fn Garden.undo(edit self) -> Place? {
  spec was = old @plumbing.sections
  claim match (old @history).last() {
    none => result is none and identical(self, old self)
    some(latest) => result == latest.place
      and @history == (old @history)[..old @history.size - 1]
      and was[latest.place].wall == latest.left
      and @plumbing.sections[latest.place].wall == latest.found
  }

  // It changes the wall at that one place, and doesn't turn back time.
  claim every place, section in @plumbing.sections {
    (section.wall != was[place].wall) == (result == place)
  }

  claim identical(self, Garden { ..old self, plumbing: @plumbing, history: @history })
  claim @plumbing.blister == old @plumbing.blister and @plumbing.bursts == old @plumbing.bursts

  // It never makes or mends a split, or puts on or takes off a patch.
  claim every place, section in @plumbing.sections {
    if section.wall is :split | :patched or was[place].wall is :split | :patched {
      section.wall == was[place].wall
    }
  }

  press = try @history.pop()
  @plumbing.restore(press.place, press.found)
  press.place
}

pub fn Garden.tick(edit self) {
  // The player's hands, feet and ties.
  claim tick_rules.keeps_hands_and_feet(old self, self)
  claim tick_rules.keeps_hose_pinned(old self, self)
  claim tick_rules.presses_feet_down(old self, self)
  claim tick_rules.squeezes_under_feet(self)
  claim tick_rules.feels_just_the_player(self)

  // The water runs once, from the spigot as it's set.
  claim Plumbing.tick.calls.size == 1
  claim before Plumbing.tick(_, spigot, _) { spigot == old @spigot }
  claim tick_rules.counts_what_came_out(old self, self)
  claim tick_rules.releases_only_at_outlets(old self, self)
  claim tick_rules.stops_at_planted_feet(self)

  // Kinks, blisters and splits.
  claim tick_rules.kinks_by_the_rule(old self, self)
  claim blisters_by_the_rule(old @plumbing, @plumbing)
  claim tick_rules.splits_only_a_full_blister(old self, self)
  claim tick_rules.spares_a_relieved_hose(old self, self)
  claim tick_rules.takes_tape_once_shut(old self, self)

  // The spray. Each milliliter that enters is one more drop, which leaves the air only by
  // splashing.
  claim every place in 0..section_count { tick_rules.has_squirted(self, place, old @hose) }
  claim tick_rules.squirts_nothing_else(self, old @hose)
  claim @spray.drops.size + Wetness.splash.calls.size
    == old @spray.drops.size + @plumbing.entered - old @plumbing.entered

  before = copy @hose
  @meddling.tick()
  @hose.tick(@loads())
  @plumbing.tick(@spigot, List.filled_by(section_count, place => @handling(place)))
  @wetness.dry()
  @cat.tick(edit @wetness)
  for landing in @spray.tick() { @splash(landing) }
  spec still_flying = @spray.drops.size
  for place in 0..section_count {
    invariant @spray.drops.size == still_flying + @plumbing.released[..place].sum()
    invariant every done in 0..place { tick_rules.has_squirted(self, done, before) }

    milliliters = @plumbing.released[place]
    if milliliters > 0 {
      @spray.squirt(jet_at(place, @plumbing, before, @hose), milliliters)
    }
  }
}

fn Garden.splash(edit self, landing: Point) {
  @wetness.splash(landing)
  @flowers.splash(landing)
  @cat.splash(landing, @hose.joints[nozzle], @wetness)
}

fn Garden.loads(self) -> Loads {
  Loads {
    nozzle_flow: @plumbing.outflow(nozzle),
    gushes: @plumbing.splits().map(place => Gush { place, flow: @plumbing.outflow(place) }),
    pulls: @meddling.pulls(),
    folds: @meddling.folds(),
    pinned: @meddling.feet.map(foot => foot.place),
    obstacles: yard.pots,
  }
}

fn Garden.handling(self, place: Place) -> Handling {
  Handling {
    bend: @hose.bend(place),
    squash: @meddling.squash(place),
    is_thumbed: @meddling.is_thumbed(place),
    is_tied: @meddling.is_tied(place),
  }
}

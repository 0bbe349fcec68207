// The whole scene as one plain value, which moves on a tick at a time.
import ./cat { Cat }
import ./flowers { Flowers }
import ./geometry { Point }
import ./history { Press, leads_to, press_and_note }
import ./hose { Gush, Hose, Loads }
import ./jets { jet_at }
import ./meddling { Meddling }
import ./plumbing {
  Place, Plumbing, blisters_by_the_rule, differ_only_in_walls, nozzle, section_count,
  wall_after_tick,
}
import ./section { Handling, Percent, obeys_kink_rule }
import ./spray { Jet, Pattern, Spray }
import ./wetness { Wetness }
import ./yard

pub const first_pinhole: Place = 12

pub type Garden {
  pub spigot: Percent = 15,
  pub meddling: Meddling = Meddling(),
  pub readonly hose: Hose = Hose(),
  pub readonly plumbing: Plumbing = Plumbing(),
  pub readonly spray: Spray = Spray(),
  pub readonly wetness: Wetness = Wetness(),
  pub readonly flowers: Flowers = Flowers(),
  pub readonly cat: Cat = Cat(),
  // What Undo can take back, with the latest last.
  pub readonly history: List<Press> = [],
}
  claim every method except [tick] { differ_only_in_walls(old @plumbing, @plumbing) }
  // Nothing else can split the hose, mend it or touch its blister.
  claim every method except [tick, poke, tape, undo] { identical(@plumbing, old @plumbing) }
  claim every method except [poke, tape, undo] { identical(@history, old @history) }
  claim leads_to(@history, @plumbing.sections)
  // The pinhole that the hose came with is always there, though it may be under tape.
  claim @plumbing.sections[12].wall is :holed | :taped
  claim every press in @history { press.place != 12 or press.found != :sound }
  // No blister or split can come between a press and its undoing.
  claim every press in @history { @plumbing.sections[press.place].wall is :holed | :taped }
  // A pinhole closes only with the first press at its place, so none is left over for sound rubber.
  claim every later, press in @history {
    every earlier in 0..later {
      @history[earlier].place != press.place or press.found != :sound
    }
  }

// It starts with a dribble and one leak, so that there's something to see at once.
pub fn Garden.new() -> Garden {
  claim result.history.is_empty()

  var plumbing = Plumbing()
  plumbing.poke(first_pinhole)
  Garden { plumbing }
}

pub fn Garden.poke(edit self, place: Place) {
  press_and_note(Plumbing.poke, place, edit @plumbing, edit @history)
}

pub fn Garden.tape(edit self, place: Place) {
  press_and_note(Plumbing.tape, place, edit @plumbing, edit @history)
}

// Takes back the latest press that it can, and returns the place that it changed.
pub fn Garden.undo(edit self) -> Place? {
  spec was = old @plumbing.sections
  claim match (old @history).last() {
    none => result is none and identical(self, old self)
    some(latest) => result == latest.place
      and @history == (old @history)[..old @history.size - 1]
      and was[latest.place].wall == latest.left
      and @plumbing.sections[latest.place].wall == latest.found
  }

  // It changes the wall at that one place, and doesn't turn back time.
  claim every place, section in @plumbing.sections {
    (section.wall != was[place].wall) == (result == place)
  }

  claim identical(self, Garden { ..old self, plumbing: @plumbing, history: @history })
  claim @plumbing.blister == old @plumbing.blister and @plumbing.bursts == old @plumbing.bursts

  // It never makes or mends a split, or puts on or takes off a patch.
  claim every place, section in @plumbing.sections {
    if section.wall is :split | :patched or was[place].wall is :split | :patched {
      section.wall == was[place].wall
    }
  }

  press = try @history.pop()
  @plumbing.restore(press.place, press.found)
  press.place
}

pub fn Garden.tick(edit self) {
  // The water runs once, from the spigot as it's set.
  claim Plumbing.tick.calls.size == 1
  claim before Plumbing.tick(_, spigot, _) { spigot == old @spigot }

  // Hands and feet stay as the player left them, so the claims below are about those.
  claim identical(@meddling.hands, old @meddling.hands)
  claim @meddling.feet.map(foot => foot.place) == (old @meddling.feet).map(foot => foot.place)

  // The only wall that changes is that of a full blister, which splits.
  claim every place, section in @plumbing.sections {
    section.wall == wall_after_tick(old @plumbing, place)
  }

  claim blisters_by_the_rule(old @plumbing, @plumbing)

  // Nothing beyond a full blockage is harmed, and the player can always save the hose, by turning
  // the spigot below 70%. A blister that's there in either case is the old one, and has shrunk.
  claim if @plumbing.blister is some(now) {
    is_cut_off = any place in 0..now.place { @plumbing.sections[place].is_blocked() }
    if is_cut_off or old @spigot < 70 {
      old @plumbing.blister is some(was) and was.place == now.place and now.growth < was.growth
    }
  }

  // No split is beyond mending, since shutting the spigot lets tape stick anywhere.
  claim every place in 0..section_count { old @spigot > 0 or not @plumbing.refuses_tape(place) }

  // The totals grow by just what came out on this tick.
  claim @plumbing.left_by_nozzle == old @plumbing.left_by_nozzle + @plumbing.released[nozzle]
  claim @plumbing.left_by_leaks == old @plumbing.left_by_leaks + @plumbing.released[..nozzle].sum()

  // Each kink answers to the bend of the hose as it now lies, and the pressure that was in it.
  claim every place, was in old @plumbing.sections {
    obeys_kink_rule(
      was.kink,
      @plumbing.sections[place].kink,
      @hose.bend(place),
      (old @plumbing.pressures)[place],
    )
  }

  // The hose never leaves the spigot, or slips out from under a foot.
  claim identical(@hose.joints[0], (old @hose.joints)[0])
  claim every foot in @meddling.feet {
    identical(@hose.joints[foot.place], (old @hose.joints)[foot.place])
  }

  // A foot presses harder on each tick, until it's planted.
  claim every i, was in old @meddling.feet {
    @meddling.feet[i].squash > was.squash or @meddling.feet[i].squash == 100
  }

  // A foot squeezes the place that it's on, and nothing gets past once it's planted.
  claim every foot in @meddling.feet {
    @plumbing.sections[foot.place].handling.squash == foot.squash
  }

  claim every foot in @meddling.feet {
    every place in foot.place + 1..section_count {
      if foot.squash == 100 {
        @plumbing.released[place] == 0 and @plumbing.pressures[place] == 0
      }
    }
  }

  // Water leaves only by the nozzle, a bare pinhole or a split with no foot on it, and only while
  // the spigot is open.
  claim every place, section in @plumbing.sections {
    is_underfoot = @meddling.feet.any(foot => foot.place == place)
    is_thumbed = @meddling.hands.any(hand => hand.place == place and hand.is_thumbing)
    is_open = section.wall == :split or (section.wall == :holed and not is_thumbed)
    if @plumbing.released[place] > 0 {
      old @spigot > 0 and (place == nozzle or (is_open and not is_underfoot))
    }
  }

  // Nothing but a foot squashes the hose, and nothing but a thumb thumbs it.
  claim every place, section in @plumbing.sections {
    (section.handling.squash > 0) == @meddling.feet.any(foot => foot.place == place)
      and section.handling.is_thumbed
        == @meddling.hands.any(hand => hand.place == place and hand.is_thumbing)
  }

  // The blister's rule is told of each tie, and of no other.
  claim every place, section in @plumbing.sections {
    section.handling.is_tied == @meddling.ties.any(tie => tie.place == place)
  }

  // Each outlet that released water squirts just that much, and nothing else squirts.
  claim every place in 0..section_count { @has_squirted(place, old @hose) }
  claim every Spray.squirt(_, jet, milliliters) returned _ {
    any place, released in @plumbing.released {
      released > 0 and milliliters == released and @is_jet_of(place, jet, old @hose)
    }
  }

  // Each milliliter that enters is one more drop, and a drop leaves the air only by splashing.
  claim @spray.drops.size + Wetness.splash.calls.size
    == old @spray.drops.size + @plumbing.entered - old @plumbing.entered

  before = copy @hose
  @meddling.tick()
  @hose.tick(@loads())
  @plumbing.tick(@spigot, List.filled_by(section_count, place => @handling(place)))
  @wetness.dry()
  @cat.tick(edit @wetness)
  for landing in @spray.tick() { @splash(landing) }
  spec still_flying = @spray.drops.size
  for place in 0..section_count {
    invariant @spray.drops.size == still_flying + @plumbing.released[..place].sum()
    invariant every done in 0..place { @has_squirted(done, before) }

    milliliters = @plumbing.released[place]
    if milliliters > 0 {
      @spray.squirt(jet_at(place, @plumbing, before, @hose), milliliters)
    }
  }
}

spec fn Garden.has_squirted(self, place: Place, before: Hose) -> Bool {
  released = @plumbing.released[place]
  released == 0
    or any Spray.squirt(_, jet, milliliters) returned _ {
      milliliters == released and @is_jet_of(place, jet, before)
    }
}

// Whether a jet has this outlet's pressure and pattern, and follows it from where it was before.
spec fn Garden.is_jet_of(self, place: Place, jet: Jet, before: Hose) -> Bool {
  section = @plumbing.sections[place]
  pattern: Pattern = if section.wall == :holed {
    :fountain
  } else if section.handling.is_thumbed {
    :fan
  } else if place == nozzle {
    :stream
  } else {
    :gush
  }

  jet.pressure == @plumbing.pressures[place]
    and jet.pattern == pattern
    and identical(jet.from.position, mouth_of(before, place))
    and identical(jet.to.position, mouth_of(@hose, place))
}

spec fn mouth_of(hose: Hose, place: Place) -> Point {
  joint = hose.joints[place]
  if place < nozzle { joint } else { joint + hose.direction(nozzle) * 10.0 }
}

fn Garden.splash(edit self, landing: Point) {
  @wetness.splash(landing)
  @flowers.splash(landing)
  @cat.splash(landing, @hose.joints[nozzle], @wetness)
}

fn Garden.loads(self) -> Loads {
  Loads {
    nozzle_flow: @plumbing.outflow(nozzle),
    gushes: @plumbing.splits().map(place => Gush { place, flow: @plumbing.outflow(place) }),
    pulls: @meddling.pulls(),
    folds: @meddling.folds(),
    pinned: @meddling.feet.map(foot => foot.place),
    obstacles: yard.pots,
  }
}

fn Garden.handling(self, place: Place) -> Handling {
  Handling {
    bend: @hose.bend(place),
    squash: @meddling.squash(place),
    is_thumbed: @meddling.is_thumbed(place),
    is_tied: @meddling.is_tied(place),
  }
}

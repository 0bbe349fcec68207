// What the claims on Garden.tick mean, in the same order. None of this runs, and it's kept apart
// from the code that it checks. `was` is the garden before the tick, and `now` is the one after.
import ./garden { Garden }
import ./geometry { Point }
import ./hose { Hose }
import ./plumbing { Place, nozzle, section_count, wall_after_tick }
import ./section { obeys_kink_rule }
import ./spray { Jet, Pattern, Spray }

// Hands and feet stay as the player left them, so the other rules are about those.
pub spec fn keeps_hands_and_feet(was: Garden, now: Garden) -> Bool {
  identical(now.meddling.hands, was.meddling.hands)
    and now.meddling.feet.map(foot => foot.place) == was.meddling.feet.map(foot => foot.place)
}

// The hose never leaves the spigot, or slips out from under a foot.
pub spec fn keeps_hose_pinned(was: Garden, now: Garden) -> Bool {
  identical(now.hose.joints[0], was.hose.joints[0]) and every foot in now.meddling.feet {
    identical(now.hose.joints[foot.place], was.hose.joints[foot.place])
  }
}

// A foot presses harder on each tick, until it's planted.
pub spec fn presses_feet_down(was: Garden, now: Garden) -> Bool {
  every i, foot in was.meddling.feet {
    now.meddling.feet[i].squash > foot.squash or now.meddling.feet[i].squash == 100
  }
}

// A foot squeezes the place that it's on, as hard as it's pressing.
pub spec fn squeezes_under_feet(now: Garden) -> Bool {
  every foot in now.meddling.feet {
    now.plumbing.sections[foot.place].handling.squash == foot.squash
  }
}

// The rules of the water and the rubber are told of each foot, thumb and tie, and of no other.
pub spec fn feels_just_the_player(now: Garden) -> Bool {
  every place, section in now.plumbing.sections {
    (section.handling.squash > 0) == now.meddling.feet.any(foot => foot.place == place)
      and section.handling.is_thumbed
        == now.meddling.hands.any(hand => hand.place == place and hand.is_thumbing)
      and section.handling.is_tied == now.meddling.ties.any(tie => tie.place == place)
  }
}

// The totals grow by just what came out on this tick.
pub spec fn counts_what_came_out(was: Garden, now: Garden) -> Bool {
  water = now.plumbing
  water.left_by_nozzle == was.plumbing.left_by_nozzle + water.released[nozzle]
    and water.left_by_leaks == was.plumbing.left_by_leaks + water.released[..nozzle].sum()
}

// Water leaves only by the nozzle, a bare pinhole or a split with no foot on it, and only while
// the spigot is open.
pub spec fn releases_only_at_outlets(was: Garden, now: Garden) -> Bool {
  every place, section in now.plumbing.sections {
    is_underfoot = now.meddling.feet.any(foot => foot.place == place)
    is_thumbed = now.meddling.hands.any(hand => hand.place == place and hand.is_thumbing)
    is_open = section.wall == :split or (section.wall == :holed and not is_thumbed)
    if now.plumbing.released[place] > 0 {
      was.spigot > 0 and (place == nozzle or (is_open and not is_underfoot))
    }
  }
}

// Nothing gets past a foot once it's planted.
pub spec fn stops_at_planted_feet(now: Garden) -> Bool {
  every foot in now.meddling.feet {
    every place in foot.place + 1..section_count {
      if foot.squash == 100 {
        now.plumbing.released[place] == 0 and now.plumbing.pressures[place] == 0
      }
    }
  }
}

// Each kink answers to the bend of the hose as it now lies, and the pressure that was in it.
pub spec fn kinks_by_the_rule(was: Garden, now: Garden) -> Bool {
  every place, section in was.plumbing.sections {
    obeys_kink_rule(
      section.kink,
      now.plumbing.sections[place].kink,
      now.hose.bend(place),
      was.plumbing.pressures[place],
    )
  }
}

// The only wall that changes is that of a full blister, which splits.
pub spec fn splits_only_a_full_blister(was: Garden, now: Garden) -> Bool {
  every place, section in now.plumbing.sections {
    section.wall == wall_after_tick(was.plumbing, place)
  }
}

// Nothing beyond a full blockage is harmed, and the player can always save the hose, by turning
// the spigot below 70%. A blister that's there in either case is the old one, and has shrunk.
pub spec fn spares_a_relieved_hose(was: Garden, now: Garden) -> Bool {
  blister = now.plumbing.blister else return true
  is_cut_off = any place in 0..blister.place { now.plumbing.sections[place].is_blocked() }
  has_shrunk = was.plumbing.blister is some(earlier)
    and earlier.place == blister.place
    and blister.growth < earlier.growth
  has_shrunk or not (is_cut_off or was.spigot < 70)
}

// No split is beyond mending, since shutting the spigot lets tape stick anywhere.
pub spec fn takes_tape_once_shut(was: Garden, now: Garden) -> Bool {
  every place in 0..section_count { was.spigot > 0 or not now.plumbing.refuses_tape(place) }
}

// If this outlet released any water, it squirted just that much.
pub spec fn has_squirted(now: Garden, place: Place, before: Hose) -> Bool {
  released = now.plumbing.released[place]
  released == 0
    or any Spray.squirt(_, jet, milliliters) returned _ {
      milliliters == released and is_jet_of(now, place, jet, before)
    }
}

// Each squirt is the water that some outlet released.
pub spec fn squirts_nothing_else(now: Garden, before: Hose) -> Bool {
  every Spray.squirt(_, jet, milliliters) returned _ {
    any place, released in now.plumbing.released {
      released > 0 and milliliters == released and is_jet_of(now, place, jet, before)
    }
  }
}

// Whether a jet has this outlet's pressure and pattern, and follows it from where it was before.
spec fn is_jet_of(now: Garden, place: Place, jet: Jet, before: Hose) -> Bool {
  section = now.plumbing.sections[place]
  pattern: Pattern = if section.wall == :holed {
    :fountain
  } else if section.handling.is_thumbed {
    :fan
  } else if place == nozzle {
    :stream
  } else {
    :gush
  }

  jet.pressure == now.plumbing.pressures[place]
    and jet.pattern == pattern
    and identical(jet.from.position, mouth_of(before, place))
    and identical(jet.to.position, mouth_of(now.hose, place))
}

spec fn mouth_of(hose: Hose, place: Place) -> Point {
  joint = hose.joints[place]
  if place < nozzle { joint } else { joint + hose.direction(nozzle) * 10.0 }
}

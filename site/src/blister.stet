// Where strained rubber blisters, and how the blister grows and shrinks.
import ./plumbing { Place, is_clear_of_brass, section_count, ticks_per_second }
import ./section { Pascals, Section }

pub const rubber_strain: Pascals = 350_000

pub const full_growth: Int = 8 * ticks_per_second

// A blister starts at least this many places from every foot, tie and kink.
const clearance = 3

// The ticks that it has grown for, less those that it has shrunk for.
pub type Growth = Int where 1 <= it <= full_growth

pub data Blister { place: Place, growth: Growth = 1 }

pub fn Blister.is_full(self) -> Bool { @growth == full_growth }

pub fn Blister.is_growing(self, sections: [Section], pressures: [Pascals]) -> Bool {
  is_strained(@place, sections, pressures) and sections[@place].handling.squash == 0
}

// The blister that there is after one more tick at these pressures.
pub fn after_tick(was: Blister?, sections: [Section], pressures: [Pascals]) -> Blister? {
  require sections.size == section_count and pressures.size == section_count
  require was is not some(full) or not full.is_full()
  claim obeys_blister_rule(was, result, sections, pressures)

  blister = was else return Blister { place: try weakest_place(sections, pressures) }
  change = if blister.is_growing(sections, pressures) { 1 } else { -1 }
  Blister { place: blister.place, growth: try Growth.of(blister.growth + change) }
}

fn is_strained(place: Place, sections: [Section], pressures: [Pascals]) -> Bool {
  match sections[place].wall {
    :sound => is_clear_of_brass(place) and pressures[place] >= rubber_strain
    :holed | :taped | :split | :nozzle => false
  }
}

fn weakest_place(sections: [Section], pressures: [Pascals]) -> Place? {
  for place in reverse 0..section_count {
    if is_strained(place, sections, pressures) and has_room(place, sections) { return place }
  }

  none
}

fn has_room(place: Place, sections: [Section]) -> Bool {
  for near in max(place - clearance + 1, 0)..min(place + clearance, section_count) {
    if sections[near].is_pinched() { return false }
  }

  true
}

// What one tick may do to a blister that isn't yet full, or to a hose that has none. The figures
// here and below are the README's, so that a slip in one of the code's constants is refused.
pub spec fn obeys_blister_rule(
  was: Blister?,
  now: Blister?,
  sections: [Section],
  pressures: [Pascals],
) -> Bool {
  match (was, now) {
    (none, none) => every place in 0..section_count { not may_start(place, sections, pressures) }
    (none, some(new)) => new.growth == 1
      and may_start(new.place, sections, pressures)
      and every other in 0..section_count {
        if may_start(other, sections, pressures) { other <= new.place }
      }
    (some(before), none) => before.growth == 1 and not may_grow(before.place, sections, pressures)
    (some(before), some(after)) => after.place == before.place
      and after.growth - before.growth
        == if may_grow(before.place, sections, pressures) { 1 } else { -1 }
  }
}

spec fn may_grow(place: Place, sections: [Section], pressures: [Pascals]) -> Bool {
  section = sections[place]
  section.handling.squash == 0
    and section.wall == :sound
    and 1 <= place <= 58
    and pressures[place] >= 350_000
}

spec fn may_start(place: Place, sections: [Section], pressures: [Pascals]) -> Bool {
  may_grow(place, sections, pressures) and every other, section in sections {
    if section.handling.squash > 0 or section.handling.is_tied or section.kink > 0 {
      other <= place - 3 or other >= place + 3
    }
  }
}

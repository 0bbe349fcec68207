// Where strained rubber blisters, and how the blister grows and shrinks.
import ./plumbing { Place, is_clear_of_brass, section_count, ticks_per_second }
import ./section { Pascals, Percent, Section, Wall }

pub const rubber_strain: Pascals = 350_000
const patch_strain: Pascals = 280_000

pub const full_growth: Int = 8 * ticks_per_second

// A blister starts at least this many places from every foot, tie and kink.
pub const clearance = 3

// The ticks that it has grown for, less those that it has shrunk for.
pub type Growth = Int where 1 <= it <= full_growth

pub data Blister { place: Place, growth: Growth = 1 }

pub fn Blister.is_full(self) -> Bool { @growth == full_growth }

pub fn Blister.is_half_grown(self) -> Bool { 2 * @growth >= full_growth }

// It's rounded down, so 50 means that a pin would burst it.
pub fn Blister.percent(self) -> Percent { 100 * @growth / full_growth }

pub fn Blister.is_growing(self, sections: [Section], pressures: [Pascals]) -> Bool {
  is_strained(@place, sections, pressures) and sections[@place].handling.squash == 0
}

// The blister that there is after one more tick at these pressures.
pub fn after_tick(was: Blister?, sections: [Section], pressures: [Pascals]) -> Blister? {
  require sections.size == section_count and pressures.size == section_count
  require was is not some(full) or not full.is_full()
  claim obeys_blister_rule(was, result, sections, pressures)

  blister = was else return Blister { place: try weakest_place(sections, pressures) }
  change = if blister.is_growing(sections, pressures) { 1 } else { -1 }
  Blister { place: blister.place, growth: try Growth.of(blister.growth + change) }
}

fn is_strained(place: Place, sections: [Section], pressures: [Pascals]) -> Bool {
  if not is_clear_of_brass(place) { return false }
  match sections[place].wall {
    :sound => pressures[place] >= rubber_strain
    :patched => pressures[place] >= patch_strain
    :holed | :taped | :split | :nozzle => false
  }
}

// A patch gives before sound rubber does.
fn weakest_place(sections: [Section], pressures: [Pascals]) -> Place? {
  furthest_strained(:patched, sections, pressures)
    else furthest_strained(:sound, sections, pressures)
}

fn furthest_strained(wall: Wall, sections: [Section], pressures: [Pascals]) -> Place? {
  require sections.size == section_count and pressures.size == section_count
  claim if result is some(place) {
    sections[place].wall == wall and may_start(place, sections, pressures)
  }

  claim every other in 0..section_count {
    if sections[other].wall == wall and may_start(other, sections, pressures) {
      result is some(place) and place >= other
    }
  }

  for place in reverse 0..section_count {
    if sections[place].wall != wall { continue }
    if is_strained(place, sections, pressures) and has_room(place, sections) { return place }
  }

  none
}

fn has_room(place: Place, sections: [Section]) -> Bool {
  require sections.size == section_count
  claim result == every other, section in sections {
    if section.is_pinched() { other <= place - 3 or other >= place + 3 }
  }

  for near in max(place - clearance + 1, 0)..min(place + clearance, section_count) {
    if sections[near].is_pinched() { return false }
  }

  true
}

// What one tick may do to a blister that isn't yet full, or to a hose that has none. The figures
// here and below are the README's, so that a slip in one of the code's constants is refused.
pub spec fn obeys_blister_rule(
  was: Blister?,
  now: Blister?,
  sections: [Section],
  pressures: [Pascals],
) -> Bool {
  match (was, now) {
    (none, none) => every place in 0..section_count { not may_start(place, sections, pressures) }
    (none, some(new)) => new.growth == 1
      and may_start(new.place, sections, pressures)
      and every other in 0..section_count {
        if may_start(other, sections, pressures) { gives_no_later(new.place, other, sections) }
      }
    (some(before), none) => before.growth == 1 and not may_grow(before.place, sections, pressures)
    (some(before), some(after)) => after.place == before.place
      and after.growth - before.growth
        == if may_grow(before.place, sections, pressures) { 1 } else { -1 }
  }
}

spec fn gives_no_later(place: Place, other: Place, sections: [Section]) -> Bool {
  wall = sections[place].wall
  if wall == sections[other].wall { place >= other } else { wall == :patched }
}

spec fn may_grow(place: Place, sections: [Section], pressures: [Pascals]) -> Bool {
  (wall, pressure) = (sections[place].wall, pressures[place])
  is_weak = (wall == :sound and pressure >= 350_000) or (wall == :patched and pressure >= 280_000)
  is_weak and 1 <= place <= 58 and sections[place].handling.squash == 0
}

spec fn may_start(place: Place, sections: [Section], pressures: [Pascals]) -> Bool {
  may_grow(place, sections, pressures) and every other, section in sections {
    if section.handling.squash > 0 or section.handling.is_tied or section.kink > 0 {
      other <= place - 3 or other >= place + 3
    }
  }
}

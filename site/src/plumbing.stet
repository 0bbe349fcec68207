// The water in the hose, counted in whole milliliters. Water can't be compressed, so whatever
// enters during a tick pushes the same amount out during that tick.
import ./blister { Blister, after_tick, obeys_blister_rule }
import ./flow
import ./section { Handling, Pascals, Percent, Section, Wall, obeys_kink_rule }
import ./shares

pub const ticks_per_second = 60
pub const tick_seconds: F64 = 1.0 / F64(ticks_per_second)

// Sections are numbered from 0 at the spigot to `nozzle` at the free end.
pub const nozzle = 60
pub const section_count = nozzle + 1

pub type Place = Int where 0 <= it <= nozzle

// The spigot's brass covers the first section, and the nozzle's covers the last two.
pub fn is_clear_of_brass(place: Place) -> Bool { 0 < place < nozzle - 1 }

// Tape sticks to a split only below this pressure.
pub const tape_limit: Pascals = 20_000

type Sixtieths = Int where 0 <= it < ticks_per_second

pub type Plumbing {
  pub readonly sections: List<Section>,
  pub readonly pressures: List<Pascals>,
  // The milliliters that left each section during the last tick.
  pub readonly released: List<Int>,
  pub readonly entered: Int = 0,
  pub readonly left_by_nozzle: Int = 0,
  pub readonly left_by_leaks: Int = 0,
  pub readonly blister: Blister? = none,
  pub readonly bursts: Size = 0,
  // The part of a milliliter that's waiting at the spigot.
  waiting: Sixtieths = 0,
  ticks: Size = 0,
}
  claim @sections.size == section_count
  claim @pressures.size == section_count and @released.size == section_count
  // The water that left the nozzle and the leaks adds up to the whole units that entered.
  claim @entered == @left_by_nozzle + @left_by_leaks
  claim every units in @released { units >= 0 }
  claim every i, section in @sections { (section.wall == :nozzle) == (i == nozzle) }
  // Pressure never rises from the spigot toward the nozzle.
  claim every i in 1..section_count { @pressures[i] <= @pressures[i - 1] }
  // Nothing beyond a full blockage gets any water or any pressure.
  claim every j in 0..section_count {
    every i in 0..j {
      if @sections[i].is_blocked() { @released[j] == 0 and @pressures[j] == 0 }
    }
  }
  // A blister is on rubber that could be strained.
  claim if @blister is some(blister) { @sections[blister.place].wall is :sound | :patched }
  // Only a tick moves water or changes a kink, so no tool can go around its rules.
  claim every method except [tick] { differ_only_in_walls(old self, self) }

pub spec fn differ_only_in_walls(before: Plumbing, after: Plumbing) -> Bool {
  identical(after.released, before.released)
    and identical(after.pressures, before.pressures)
    and after.left_by_nozzle == before.left_by_nozzle
    and after.left_by_leaks == before.left_by_leaks
    and every i, section in after.sections {
      section.kink == before.sections[i].kink and section.handling == before.sections[i].handling
    }
}

// The wall at this place once a tick has begun, which bursts a blister that has 8 seconds' growth.
pub spec fn wall_after_tick(before: Plumbing, place: Place) -> Wall {
  is_bursting = before.blister is some(blister) and blister.place == place and blister.growth == 480
  if is_bursting { :split } else { before.sections[place].wall }
}

// Whether a tick took the blister on by its rule. One that has burst leaves room for another.
pub spec fn blisters_by_the_rule(before: Plumbing, after: Plumbing) -> Bool {
  has_burst = before.blister is some(blister) and blister.growth == 480
  was: Blister? = if has_burst { none } else { before.blister }
  obeys_blister_rule(was, after.blister, after.sections, after.pressures)
}

pub fn Plumbing.new() -> Plumbing {
  claim result.left_by_nozzle == 0 and result.left_by_leaks == 0
  claim every section in result.sections { section.kink == 0 and section.wall is :sound | :nozzle }
  claim result.blister is none

  var sections = List.filled(section_count, Section {})
  sections[nozzle].wall = :nozzle
  Plumbing {
    sections,
    pressures: List.filled(section_count, 0),
    released: List.filled(section_count, 0),
  }
}

// Lets the water run for one tick, with the spigot this far open.
pub fn Plumbing.tick(edit self, spigot: Percent, handlings: [Handling]) {
  require handlings.size == section_count

  // The totals count just what came out.
  claim @left_by_nozzle == old @left_by_nozzle + @released[nozzle]
  claim @left_by_leaks == old @left_by_leaks + @released[..nozzle].sum()
  claim @entered == old @entered + @released.sum()

  // All that the outlets draw enters, a whole milliliter at a time, and each one releases its own
  // part of that to within a milliliter.
  claim @entered * 60 + @waiting == old @entered * 60 + old @waiting + @drawn()
  claim every i, units in @released {
    (units * @drawn() - (@entered - old @entered) * @outflow(i)).abs() < max(@drawn(), 1)
  }

  // A kink forms or deepens where the bend beats the pressure inside, and nowhere else. It keeps
  // its depth while the bend is within 6° of the limit, and eases below that.
  claim every i, section in @sections {
    obeys_kink_rule((old @sections)[i].kink, section.kink, handlings[i].bend, (old @pressures)[i])
  }

  // A blister answers to the pressures that the tick leaves.
  claim blisters_by_the_rule(old self, self)
  claim every pressure in @pressures { pressure <= 4000 * spigot }

  // Water never comes through sound rubber, a blister, tape, a pinhole under a thumb, anything
  // under a foot, or a shut spigot.
  claim every i in 0..section_count {
    @sections[i].wall == wall_after_tick(old self, i) and @sections[i].handling == handlings[i]
  }

  claim every i, section in @sections {
    if @released[i] > 0 {
      is_bare = not handlings[i].is_thumbed and handlings[i].squash == 0
      is_open_split = section.wall == :split and handlings[i].squash == 0
      spigot > 0 and (i == nozzle or (section.wall == :holed and is_bare) or is_open_split)
    }
  }

  // It bursts before the water runs, so that all of this tick's figures are for the same hose.
  if @blister is some(blister) and blister.is_full() { @burst(blister.place) }
  sections = List.filled_by(section_count, i => @sections[i].handled(handlings[i], @pressures[i]))
  pressures = flow.pressures_along(sections, spigot)
  rates = List.filled_by(section_count, i => Int(flow.outflow(sections[i], pressures[i])))
  due = @waiting + rates.sum()
  entering = due / ticks_per_second
  released = shares.share_out(entering, rates, luck_at(@ticks, rates.sum()))

  @waiting = due % ticks_per_second
  @ticks += 1
  @entered += entering
  @left_by_nozzle += released[nozzle]
  @left_by_leaks += released[..nozzle].sum()
  @blister = after_tick(@blister, sections, pressures)
  @sections = sections
  @pressures = pressures
  @released = released
}

fn Plumbing.burst(edit self, place: Place) {
  require place != nozzle

  @sections[place].wall = :split
  @blister = none
  @bursts += 1
}

// Steps round the total flow by the golden ratio, which is about 610/987. That spreads the odd
// milliliters evenly over time, so a small leak runs steadily and not in bursts.
fn luck_at(tick: Size, total: Int) -> Int { tick * 610 % 987 * total / 987 }

// A pin goes through rubber and tape, but not through the brass nozzle.
pub fn Plumbing.poke(edit self, place: Place) {
  claim is_poked(old self, self, place)

  if @blister is some(blister) and blister.place == place {
    if blister.is_half_grown() { @burst(place) } else { @blister = none }
  }

  @sections[place].wall = after_pin(@sections[place].wall)
}

table after_pin(wall: Wall) -> Wall {
  :sound or :holed or :taped => :holed
  :split or :patched         => :split
  :nozzle                    => :nozzle
}

pub spec fn is_poked(before: Plumbing, after: Plumbing, place: Place) -> Bool {
  is_on_blister = before.blister is some(blister) and blister.place == place
  is_burst = is_on_blister and before.blister is some(grown) and grown.growth >= 240
  is_torn = is_burst or before.sections[place].wall is :patched | :split
  wall: Wall = if place == nozzle { :nozzle } else if is_torn { :split } else { :holed }
  (if is_on_blister { after.blister is none } else { after.blister == before.blister })
    and every i, was in before.sections {
      after.sections[i].wall == if i == place { wall } else { was.wall }
    }
}

pub fn Plumbing.tape(edit self, place: Place) {
  claim is_taped(old self, self, place)

  match @sections[place].wall {
    :holed => @sections[place].wall = :taped
    :split if not @refuses_tape(place) => @sections[place].wall = :patched
    else => {}
  }
}

// Whether there's a split here, with too much pressure in it for tape to stick.
pub fn Plumbing.refuses_tape(self, place: Place) -> Bool {
  @sections[place].wall == :split and @pressures[place] >= tape_limit
}

pub spec fn is_taped(before: Plumbing, after: Plumbing, place: Place) -> Bool {
  after.blister == before.blister and every i, was in before.sections {
    after.sections[i].wall
      == if i == place and was.wall == :holed {
        :taped
      } else if i == place and was.wall == :split and before.pressures[i] < 20_000 {
        :patched
      } else {
        was.wall
      }
  }
}

// Puts a pinhole, open or taped, back as it was before a press.
pub fn Plumbing.restore(edit self, place: Place, wall: Wall) {
  proved require @sections[place].wall is :holed | :taped and wall is :sound | :holed | :taped

  @sections[place].wall = wall
}

pub fn Plumbing.outflow(self, place: Place) -> flow.Rate {
  // An open outlet with any pressure to speak of draws water.
  spec section = @sections[place]
  spec is_bare = not section.handling.is_thumbed and section.handling.squash == 0
  spec is_open = place == nozzle
    or (section.wall == :holed and is_bare)
    or (section.wall == :split and section.handling.squash == 0)
  claim if @pressures[place] >= 100 and is_open { result > 0 }

  flow.outflow(@sections[place], @pressures[place])
}

spec fn Plumbing.drawn(self) -> Int { range_list(0, section_count).sum(place => @outflow(place)) }

pub fn Plumbing.splits(self) -> List<Place> {
  var places = List<Place>()
  for place in 0..section_count {
    if @sections[place].wall == :split { places.push(place) }
  }

  places
}

pub fn Plumbing.first_blockage(self) -> Place? {
  claim match result {
    some(place) => @sections[place].is_blocked() and not @sections[..place].any(Section.is_blocked)
    none => not @sections.any(Section.is_blocked)
  }

  try @sections.find_where(section => section.is_blocked())
}

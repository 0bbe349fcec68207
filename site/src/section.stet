// One short piece of the hose, and the rule for when it kinks.

pub const mains_pressure = 400_000

pub type Pascals = Int where 0 <= it <= mains_pressure
pub type Percent = Int where 0 <= it <= 100
pub type Degrees = Int where 0 <= it <= 180

// An empty hose kinks when it's bent further than this. Pressure lets it take more.
const limp_limit = 40
const pascals_per_degree = 5000

// A kink keeps its depth until the bend has eased this far below the limit. Otherwise it would
// flutter, since closing raises the very pressure that opens it.
const crease_memory = 6

const kink_per_tick = 5

// Tape over a pinhole is `taped`, and over a split it's `patched`.
pub type Wall = sound | holed | taped | split | patched | nozzle

// What the world is doing to a section from the outside.
pub data Handling {
  bend: Degrees = 0,
  squash: Percent = 0,
  is_thumbed: Bool = false,
  is_tied: Bool = false,
}

// A section's hole comes just before the place where it's kinked or squashed.
pub data Section { wall: Wall = :sound, kink: Percent = 0, handling: Handling = Handling {} }

// The sharpest bend that this much pressure can hold open.
pub fn bend_limit(pressure: Pascals) -> Degrees {
  claim result == 40 + pressure / 5000

  limp_limit + pressure / pascals_per_degree
}

// With this much pressure inside, a kink eases while the bend is under this.
pub fn easing_limit(pressure: Pascals) -> Degrees { bend_limit(pressure) - crease_memory }

pub proof fn pressure_never_weakens_the_hose(low: Pascals, high: Pascals) {
  claim if low <= high { 40 <= bend_limit(low) <= bend_limit(high) <= 120 }
}

// What one tick may do to a kink's depth. Its figures are the README's, and not the code's
// constants, so that a slip in one of those is refused.
pub spec fn obeys_kink_rule(was: Percent, now: Percent, bend: Degrees, pressure: Pascals) -> Bool {
  limit = bend_limit(pressure)
  if bend > limit {
    now > was or now == 100
  } else if bend >= limit - 6 {
    now == was
  } else {
    now < was or now == 0
  }
}

// What follows from that rule, on any tick that obeys it.
pub proof fn kinks_follow_the_bend(was: Percent, now: Percent, bend: Degrees, pressure: Pascals) {
  require obeys_kink_rule(was, now, bend, pressure)

  // A kink forms or deepens where the bend beats the pressure inside, and nowhere else.
  claim (now > was) == (bend > bend_limit(pressure) and was < 100)

  // Straightening the hose always eases a kink, whatever the pressure.
  claim if bend <= 30 { now == 0 or now < was }
}

// How much of the bore is left for water to pass through.
pub fn Section.opening(self) -> Percent { 100 - max(@kink, @handling.squash) }

pub fn Section.is_blocked(self) -> Bool {
  claim result == (@kink == 100 or @handling.squash == 100)

  @opening() == 0
}

// A thumb or a foot seals a pinhole.
pub fn Section.is_leaking(self) -> Bool {
  @wall == :holed and not @handling.is_thumbed and @handling.squash == 0
}

// A foot seals a split, but a thumb only narrows it.
pub fn Section.is_gushing(self) -> Bool { @wall == :split and @handling.squash == 0 }

// Whether it has a foot, a tie or a kink on it.
pub fn Section.is_pinched(self) -> Bool { @handling.squash > 0 or @handling.is_tied or @kink > 0 }

// The section after one tick of this handling, with this pressure inside it.
pub fn Section.handled(self, handling: Handling, pressure: Pascals) -> Section {
  claim result.wall == @wall and result.handling == handling
  claim (result.kink > @kink) == (handling.bend > bend_limit(pressure) and @kink < 100)
  claim obeys_kink_rule(@kink, result.kink, handling.bend, pressure)

  // Nobody is left with a kink that they can't get out by straightening the hose.
  claim if handling.bend <= 30 { result.kink == 0 or result.kink < @kink }

  kink = if handling.bend > bend_limit(pressure) {
    min(@kink + kink_per_tick, 100)
  } else if handling.bend < easing_limit(pressure) {
    max(@kink - kink_per_tick, 0)
  } else {
    @kink
  }

  Section { wall: @wall, kink, handling }
}

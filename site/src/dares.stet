// Things to try, which tick themselves off.
import ./captions { thrashing_flow }
import ./garden { Garden }
import ./hose { neck }
import ./plumbing { Place, nozzle }
import ./section { Percent }
import ./spray { leap_decimeters }
import ./yard

const whipping_speed = 900.0

pub table Dare | label: Str {
  thrash       | "Turn it up until it thrashes"
  tame         | "Catch it by the neck at full blast"
  leap         | "Make a leak leap 2 meters"
  unkink       | "Blow a gentle kink open with the spigot"
  wake_cat     | "Wake the cat"
  water_pots   | "Bring all four pots into bloom"
}

pub type Dares {
  pub readonly done: Set<Dare> = Set(),
  // For each tie's place and angle, how far the spigot was open when that kinked the hose shut.
  choked_at: Map<(Place, Int), Percent> = Map(),
}

pub fn Dares.new() -> Dares { Dares {} }

pub fn Dares.watch(edit self, garden: Garden) {
  @remember_kinks(garden)
  for dare in Dare.all {
    if not @done.has(dare) and @is_met(dare, garden) { _ = @done.add(dare) }
  }
}

fn Dares.remember_kinks(edit self, garden: Garden) {
  folds = garden.meddling.ties.map(tie => (tie.place, tie.degrees))
  @choked_at.retain((fold, _) => folds.has(fold))
  for fold in folds {
    if garden.plumbing.sections[fold.0].kink == 100 and not @choked_at.has(fold) {
      @choked_at[fold] = garden.spigot
    }
  }
}

fn Dares.is_met(self, dare: Dare, garden: Garden) -> Bool {
  water = garden.plumbing
  is_gushing = water.outflow(nozzle) >= thrashing_flow
  match dare {
    :thrash => is_gushing and garden.hose.velocity(nozzle).length() > whipping_speed
    :tame =>
      is_gushing and garden.spigot == 100 and garden.meddling.hands.any(hand => hand.place >= neck)
    :leap => highest_leap_decimeters(garden) >= 20
    :unkink =>
      @choked_at.any((fold, spigot) => water.sections[fold.0].kink == 0 and garden.spigot > spigot)
    :wake_cat => garden.cat.is_running()
    :water_pots => garden.flowers.count_in_bloom() == yard.pots.size
  }
}

// Pressure never rises along the hose, so the first leak leaps highest.
fn highest_leap_decimeters(garden: Garden) -> Int {
  place = garden.plumbing.sections.find_where(section => section.is_leaking()) else return 0
  leap_decimeters(garden.plumbing.pressures[place])
}

// Things to try, which tick themselves off.
import ./captions { thrashing_flow }
import ./garden { Garden }
import ./hose { neck }
import ./plumbing { Place, nozzle }
import ./section { Percent, easing_limit }
import ./spray { leap_decimeters }
import ./tools { Tool }
import ./yard

const whipping_speed = 900.0

pub table Dare | label: Str {
  thrash       | "Turn it up until it thrashes"
  tame         | "Catch it by the neck at full blast"
  leap         | "Make a leak leap 2 meters"
  unkink       | "Blow a gentle kink open with the spigot"
  burst        | "Burst the hose"
  patch        | "Patch a split with the spigot fully open"
  wake_cat     | "Wake the cat"
  water_pots   | "Bring all four pots into bloom"
}

// The deepest that a kink has been, and how far the spigot was open when it last stayed that deep.
data Choke { depth: Percent, spigot: Percent }

pub type Dares {
  pub readonly done: Set<Dare> = Set(),
  // There's one for each tie that kinks the hose, by its place and angle.
  chokes: Map<(Place, Int), Choke> = Map(),
  has_patched_at_full_blast: Bool = false,
}

pub fn Dares.new() -> Dares { Dares {} }

// Sees a tool just before it's used, since the spigot may be turned before the next tick.
pub fn Dares.watch_tool(edit self, tool: Tool, garden: Garden, place: Place) {
  water = garden.plumbing
  is_patching =
    tool == :tape and water.sections[place].wall == :split and not water.refuses_tape(place)
  if is_patching and garden.spigot == 100 { @has_patched_at_full_blast = true }
}

// Sees the garden after each tick.
pub fn Dares.watch(edit self, garden: Garden) {
  for dare in Dare.all {
    if not @done.has(dare) and @is_met(dare, garden) { _ = @done.add(dare) }
  }

  @remember_kinks(garden)
}

fn Dares.remember_kinks(edit self, garden: Garden) {
  water = garden.plumbing
  folds = garden.meddling.ties
    .filter(tie => water.sections[tie.place].kink > 0)
    .map(tie => (tie.place, tie.degrees))
  @chokes.retain((fold, _) => folds.has(fold))
  for fold in folds {
    section = water.sections[fold.0]
    is_staying = section.handling.bend >= easing_limit(water.pressures[fold.0])
    if is_staying and section.kink >= (@chokes.get(fold)?.depth else 0) {
      @chokes[fold] = Choke { depth: section.kink, spigot: garden.spigot }
    }
  }
}

fn Dares.is_met(self, dare: Dare, garden: Garden) -> Bool {
  water = garden.plumbing
  is_nozzle_strong = water.outflow(nozzle) >= thrashing_flow
  match dare {
    :thrash => is_nozzle_strong and garden.hose.velocity(nozzle).length() > whipping_speed
    :tame => is_nozzle_strong
      and garden.spigot == 100
      and garden.meddling.hands.any(hand => hand.place >= neck)
    :leap => highest_leap_decimeters(garden) >= 20
    :unkink => @chokes.any(
      (fold, choke) => water.sections[fold.0].kink == 0 and garden.spigot > choke.spigot
    )
    :burst => water.bursts > 0
    :patch => @has_patched_at_full_blast
    :wake_cat => garden.cat.is_running()
    :water_pots => garden.flowers.count_in_bloom() == yard.pots.size
  }
}

// Pressure never rises along the hose, so the first leak leaps highest.
fn highest_leap_decimeters(garden: Garden) -> Int {
  place = garden.plumbing.sections.find_where(section => section.is_leaking()) else return 0
  leap_decimeters(garden.plumbing.pressures[place])
}

// Puts into words what the water is doing.
import ./blister { Blister }
import ./garden { Garden }
import ./geometry { Point }
import ./hose { link_length }
import ./outlines { full_blister_radius, split_radius }
import ./plumbing { Place, nozzle, section_count, tape_limit }
import ./section { Pascals, bend_limit, easing_limit }
import ./spray { leap_decimeters, leap_meters }
import ./yard { units_per_meter }

// The flows through the nozzle, in mL a second, at which a loose hose snakes and thrashes.
const snaking_flow = 230
pub const thrashing_flow = 340

// A leak's label gives its leap. The others warn of something, or say that it's under control.
pub type Kind = leak | alarm | calm

// Words to show over a spot in the yard, at some height above it. What they're about is drawn
// within `radius` of that spot. A long text is broken into lines, so that it fits on a phone.
pub data Caption { text: Text, kind: Kind, spot: Point, radius: F64, height: F64 }

// A few sentences about the hose as a whole.
pub fn summary(garden: Garden) -> Text {
  blister = garden.plumbing.blister else return about_flow(garden)
  advice = if is_growing(garden, blister) {
    "Turn the spigot down or free the flow to relieve the blister."
  } else {
    "The blister is shrinking."
  }

  "{about_flow(garden)} {advice}"
}

fn is_growing(garden: Garden, blister: Blister) -> Bool {
  blister.is_growing(garden.plumbing.sections, garden.plumbing.pressures)
}

fn about_flow(garden: Garden) -> Text {
  water = garden.plumbing
  if garden.spigot == 0 {
    return "The spigot is shut, and the sun is drying the patio."
  }

  flow = water.outflow(nozzle)
  causes = [about_pinch(garden), about_splits(garden)].filter_map(cause => cause)
  if flow < thrashing_flow and not causes.is_empty() {
    causes.join(" ")
  } else if water.sections[nozzle].handling.is_thumbed {
    "Your thumb lets less water out, so it comes out harder."
  } else if flow >= thrashing_flow {
    "The jet pushes hard enough to make a loose end thrash."
  } else if flow >= snaking_flow {
    "The jet is starting to push the hose around."
  } else {
    "The nozzle is only dribbling."
  }
}

fn about_pinch(garden: Garden) -> Text? {
  if garden.plumbing.first_blockage() is some(place) { return about_blockage(garden, place) }
  "A part-shut kink {how_far(try deepest_kink(garden))} is holding water back from the nozzle."
}

fn about_splits(garden: Garden) -> Text? {
  gushing = garden.plumbing.splits().filter(place => garden.plumbing.outflow(place) > 0)
  match gushing {
    [] => none
    [place] => "A split {how_far(place)} is stealing the water."
    else => "{gushing.size} splits are stealing the water."
  }
}

fn about_blockage(garden: Garden, place: Place) -> Text {
  is_kink = garden.plumbing.sections[place].kink == 100
  cause = if is_kink { "A kink" } else { "A foot" }
  is_accident = is_kink and not garden.meddling.is_tied(place)
  remark = if is_accident { "Give it slack to clear it." } else { "Nothing gets past it." }
  "{cause} blocks the hose {how_far(place)}. {remark}"
}

fn deepest_kink(garden: Garden) -> Place? {
  sections = garden.plumbing.sections
  depth = try sections.map(section => section.kink).max()
  try sections.find_where(section => depth > 0 and section.kink == depth)
}

fn how_far(place: Place) -> Text {
  "{(F64(place) * link_length / units_per_meter).to_fixed(1)} m along"
}

pub fn kilopascals(pressure: Pascals) -> Text { "{(pressure + 500) / 1000} kPa" }

pub fn why_tape_fails(pressure: Pascals) -> Text {
  "Tape won't stick at {kilopascals(pressure)}.\nIt needs less than {kilopascals(tape_limit)}."
}

// The most important come first, since there may not be room for them all. `refused` is a split
// that tape has just failed to stick to.
pub fn captions(garden: Garden, refused: Place? = none) -> List<Caption> {
  var all = List<Caption>()
  if refused is some(place) {
    all.push(at_split(garden, place, why_tape_fails(garden.plumbing.pressures[place]), :alarm))
  }

  if garden.plumbing.blister is some(blister) { all.push(about_blister(garden, blister)) }
  for place in 0..section_count {
    is_tied = garden.meddling.is_tied(place)
    if is_tied or garden.plumbing.sections[place].kink > 0 { all.push(about_bend(garden, place)) }
  }

  for place in garden.plumbing.splits() {
    if place != refused { all.push(about_split(garden, place)) }
  }

  for place in 0..nozzle {
    is_pinhole = garden.plumbing.sections[place].wall == :holed
    if is_pinhole and garden.plumbing.outflow(place) > 0 { all.push(about_leak(garden, place)) }
  }

  all
}

fn about_blister(garden: Garden, blister: Blister) -> Caption {
  (trend, kind) = if is_growing(garden, blister) {
    ("swelling", Kind.alarm)
  } else {
    ("shrinking", Kind.calm)
  }

  text = "Blister {trend}\n{blister.percent()}% to bursting"
  Caption {
    text,
    kind,
    spot: garden.hose.joints[blister.place],
    radius: full_blister_radius,
    height: 60.0,
  }
}

fn about_bend(garden: Garden, place: Place) -> Caption {
  section = garden.plumbing.sections[place]
  pressure = garden.plumbing.pressures[place]
  (verdict, kind) = if section.kink > 0 {
    ("Kinked: {section.kink}% shut,", Kind.alarm)
  } else {
    ("Open:", Kind.calm)
  }

  // A kink outlasts the bend that made it, and then that limit no longer explains it.
  reason = if section.kink > 0 and section.handling.bend <= bend_limit(pressure) {
    "eases below {easing_limit(pressure)}°"
  } else {
    "pressure holds {bend_limit(pressure)}°"
  }

  text = "{verdict} bent {section.handling.bend}°\n{reason}"
  Caption { text, kind, spot: garden.hose.joints[place], radius: 18.0, height: 30.0 }
}

// It gives the pressure, since that decides whether tape will stick.
fn about_split(garden: Garden, place: Place) -> Caption {
  kind = if garden.plumbing.refuses_tape(place) { Kind.alarm } else { Kind.calm }
  at_split(garden, place, "Split: {kilopascals(garden.plumbing.pressures[place])}", kind)
}

fn at_split(garden: Garden, place: Place, text: Str, kind: Kind) -> Caption {
  Caption { text, kind, spot: garden.hose.joints[place], radius: split_radius, height: 40.0 }
}

fn about_leak(garden: Garden, place: Place) -> Caption {
  pressure = garden.plumbing.pressures[place]
  decimeters = leap_decimeters(pressure)
  Caption {
    text: "{decimeters / 10}.{decimeters % 10} m",
    kind: :leak,
    spot: garden.hose.joints[place],
    radius: outlines.pinhole.radius,
    height: leap_meters(pressure) * units_per_meter,
  }
}

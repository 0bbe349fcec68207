// What the page tests share.
import test_tabs { BrowserTab, TestColor, css, open_tab, wait }
import ./camera { Camera }
import ./garden { Garden }
import ./geometry { Point, point, toward }
import ./plumbing { Place, nozzle, ticks_per_second }
import ./section { Percent, Wall }
import ./tools { Tool }
import ./yard

pub const canvas: Text = css("canvas")

// The canvas in a window of 1280 by 800.
pub const laptop: Camera = Camera { width: 960.0, height: 720.0 }

pub fn run(edit garden: Garden, seconds: Int) { run_ticks(edit garden, seconds * ticks_per_second) }

pub fn run_ticks(edit garden: Garden, ticks: Int) {
  for _ in 0..ticks { garden.tick() }
}

// A new hose at full blast with a foot on 40. Its blister has just started, or has had this long
// to grow, so after 9 seconds there's a split at 37.
pub fn blistered(seconds: Int = 0) -> Garden {
  var garden = Garden()
  Tool.step.apply(edit garden, 40, 1)
  garden.spigot = 100
  while garden.plumbing.blister is none { garden.tick() }

  run_ticks(edit garden, max(seconds * ticks_per_second - 1, 0))
  garden
}

// The same hose, with its split at 37 patched, both feet lifted, and no blister left.
pub fn patched() -> Garden {
  var garden = blistered(seconds: 9)
  Tool.step.apply(edit garden, 20, 1)
  run(edit garden, 1)
  Tool.tape.apply(edit garden, 37, 1)
  for place in [20, 40] { Tool.step.apply(edit garden, place, 1) }

  run(edit garden, 1)
  garden
}

pub fn wall_at(garden: Garden, place: Place) -> Wall { garden.plumbing.sections[place].wall }

pub fn growth(garden: Garden) -> Int { garden.plumbing.blister?.growth else 0 }

pub fn is_near_kilopascals(garden: Garden, place: Place, expected: Int) -> Bool {
  (garden.plumbing.pressures[place] - 1000 * expected).abs() <= 2000
}

// Takes the nozzle to one spot, and then walks it to another, with a thumb on it.
pub fn carry_nozzle(edit garden: Garden, from: Point, to: Point) {
  Tool.thumb.apply(edit garden, nozzle, 1)
  garden.meddling.move_hand(1, from)
  run(edit garden, 1)
  for tick in 0..=ticks_per_second {
    garden.meddling.move_hand(1, from.mix(to, F64(tick) / F64(ticks_per_second)))
    garden.tick()
  }
}

// Opens the page, and lets the hose settle for a second. Fewer frames make a test quicker, and the
// garden still has all of its ticks.
pub fn open_patio() -> BrowserTab {
  tab = open_tab("/")
  tab.set_frame_rate(10)
  wait(1s)
  tab
}

// Opens the page, steps on 40, and turns the spigot to 100, so that a blister is starting at 37.
pub fn open_blocked_patio() -> BrowserTab {
  tab = open_patio()
  use_at(tab, :step, 40)
  wait(300ms)
  tab.type("Spigot", "100")
  tab
}

// Presses each of these keys with the focus on the patio.
pub fn press_keys(tab: BrowserTab, keys: Str) {
  for key in keys.words() { tab.press_in(canvas, key) }
}

// Where a place on the hose lies in the yard, until something disturbs it.
pub fn resting(place: Place) -> Point {
  var garden = Garden()
  run(edit garden, 1)
  garden.hose.joints[place]
}

pub fn pixel_of(tab: BrowserTab, spot: Point) -> Point {
  box = tab.bounding_box(canvas)
  Camera { width: box.width, height: box.height }.to_screen(spot)
}

pub fn color_of(tab: BrowserTab, spot: Point) -> TestColor {
  pixel = pixel_of(tab, spot)
  tab.color_at(canvas, pixel.x, pixel.y)
}

// The colors at 16 points of a circle in the yard.
pub fn colors_round(tab: BrowserTab, center: Point, radius: F64) -> List<TestColor> {
  List.filled_by(16, i => color_of(tab, center + toward(0.4 * F64(i)) * radius))
}

pub fn is_green(color: TestColor) -> Bool { color.g > color.r + 50 }

pub fn is_red(color: TestColor) -> Bool { color.r > color.g + 100 }

pub fn is_skin(color: TestColor) -> Bool { color.r > color.g + 45 and color.g > color.b + 25 }

// Rubber under pressure is red, and a blister is pink.
pub fn is_blister(color: TestColor) -> Bool { color.r > 240 and color.b > color.g + 40 }

// Whether the white ring of the mouse or the keyboard is drawn round this spot.
pub fn is_ringed(tab: BrowserTab, spot: Point) -> Bool {
  color_of(tab, spot + point(0.0, 19.0)).b > 240
}

// The color of Undo's ring.
pub fn is_purple(color: TestColor) -> Bool { color.b > 190 and color.g < 70 }

// Whether all of Undo's ring shows round this spot.
pub fn has_whole_undo_ring(tab: BrowserTab, spot: Point) -> Bool {
  colors_round(tab, spot, 30.0).all(is_purple)
}

// Whether the wheel's hub and the whole of its rim show. A label's red is darker than the rim's.
pub fn is_wheel_in_view(tab: BrowserTab) -> Bool {
  rim = List.filled_by(8, i => color_of(tab, yard.spigot + toward(0.8 * F64(i)) * 29.0))
  color_of(tab, yard.spigot).b is 150..=180 and rim.all(color => is_red(color) and color.r > 190)
}

pub fn point_at(tab: BrowserTab, spot: Point) {
  pixel = pixel_of(tab, spot)
  tab.point_at(canvas, pixel.x, pixel.y)
}

pub fn click_at(tab: BrowserTab, spot: Point) {
  point_at(tab, spot)
  tab.pointer_down()
  tab.pointer_up()
}

// Picks a tool, and clicks a place on a hose that's still at rest.
pub fn use_at(tab: BrowserTab, tool: Tool, place: Place) {
  tab.click(tool.label)
  click_at(tab, resting(place))
}

// Whether the chart shows leaks at just these places. It has 5 units to a place.
pub fn leaks_at(tab: BrowserTab, places: [Int]) -> Bool {
  tab.count(css(".chart circle")) == places.size
    and places.all(place => tab.count(css(".chart circle[cx='{5 * place + 2}']")) == 1)
}

// The same for its splits.
pub fn splits_at(tab: BrowserTab, places: [Int]) -> Bool {
  tab.count(css(".chart .split")) == places.size
    and places.all(place => tab.count(css(".chart .split[d^='M{5 * place + 2} ']")) == 1)
}

pub fn end_pressures(tab: BrowserTab) -> List<Text> { tab.texts(css(".chart-ends span")) }

pub fn summary_of(tab: BrowserTab) -> Text { tab.texts(css(".summary")).join(" ") }

// What has entered, left by the nozzle and left by the leaks.
pub fn ledger(tab: BrowserTab) -> List<Int> {
  tab.texts(css(".ledger dd"))
    .map(text => text.replace(",", "").to_int() else panic("not a number"))
}

// Waits a second, and returns what that added to each figure of the ledger.
pub fn flow_in_a_second(tab: BrowserTab) -> List<Int> {
  before = ledger(tab)
  wait(1s)
  after = ledger(tab)
  List.filled_by(after.size, i => after[i] - before[i])
}

// A page, and a garden that's played in step with it, to tell where the page's hose lies.
pub data Twins { tab: BrowserTab, garden: Garden }

pub fn Twins.new() -> Twins {
  var garden = Garden()
  run(edit garden, 1)
  Twins { tab: open_patio(), garden }
}

// The page has ten frames a second, so the time has to be in tenths.
pub fn Twins.wait(edit self, time: Duration) {
  wait(time)
  run_ticks(edit @garden, time.ms() * ticks_per_second / 1000)
}

pub fn Twins.flow_in_a_second(edit self) -> List<Int> {
  run(edit @garden, 1)
  flow_in_a_second(@tab)
}

pub fn Twins.turn(edit self, opening: Percent) {
  @tab.type("Spigot", "{opening}")
  @garden.spigot = opening
}

pub fn Twins.press(edit self, tool: Tool, place: Place) {
  @tab.click(tool.label)
  click_at(@tab, @garden.hose.joints[place])
  tool.apply(edit @garden, place, 1)
}

// Steps on the hose and opens the spigot, so that a blister grows for this long behind the foot.
pub fn Twins.block(edit self, place: Place, time: Duration) {
  @press(:step, place)
  @wait(300ms)
  @turn(100)
  @wait(time)
}

// Drags a place to each of these pixels for this long, in a window of 1280 by 800, and lets go.
pub fn Twins.drag(edit self, place: Place, stops: [(Point, Duration)]) {
  @tab.click("Hold")
  point_at(@tab, @garden.hose.joints[place])
  @tab.pointer_down()
  Tool.hold.apply(edit @garden, place, 1)
  for (pixel, time) in stops {
    @tab.point_at(canvas, pixel.x, pixel.y)
    @garden.meddling.move_hand(1, laptop.to_yard(pixel))
    @wait(time)
  }

  @tab.pointer_up()
  @garden.meddling.let_go(1)
}

import test_tabs { css, wait }
import ./garden { first_pinhole }
import ./helpers {
  Twins, click_at, end_pressures, flow_in_a_second, open_blocked_patio, open_patio, point_at,
  resting, use_at,
}
import ./tools { Tool }

with test_tabs

// flow.tests works out the figures for a sound hose.
test "with its leak taped, the hose at full blast shows the figures for a sound one" {
  tab = open_patio()
  expect tab.attribute(css(".chart circle"), "cx") == "62"
  use_at(tab, :tape, first_pinhole)
  tab.type("Spigot", "100")
  expect flow_in_a_second(tab) == [500, 500, 0]
  expect end_pressures(tab) == ["Spigot 240 kPa", "Nozzle 150 kPa"]
  expect tab.attribute(css(".chart rect[x='0']"), "height") == "50"
  expect tab.attribute(css(".chart rect[x='300']"), "height") == "32"
  expect tab.count(css(".chart circle")) == 0
}

test "poking the same spot twice makes one leak, and the ledger adds up" {
  tab = open_patio()
  for place in [25, 25, 30] { use_at(tab, :poke, place) }

  // Each of the three pinholes has about 26 kPa behind it, and √(26,000 / 80) is 18.
  [entered, by_nozzle, by_leaks] = flow_in_a_second(tab) else panic("there are three figures")
  expect entered == by_nozzle + by_leaks and 50 <= by_leaks <= 58
  expect tab.count(css(".chart circle")) == 3
}

// The resistances become 0.64 + 0.36 + 3, which share 60 kPa.
test "a thumb on the nozzle raises the pressure until it's lifted" {
  tab = open_patio()
  use_at(tab, :tape, first_pinhole)
  tab.click("Thumb")
  point_at(tab, resting(nozzle))
  tab.pointer_down()
  expect flow_in_a_second(tab) == [122, 122, 0]
  expect end_pressures(tab) == ["Spigot 50 kPa", "Nozzle 45 kPa"]
  tab.pointer_up()
  expect flow_in_a_second(tab) == [194, 194, 0]
}

test "a thumbed leak drops off the chart and the ledger, until the thumb is lifted" {
  tab = open_patio()
  tab.click("Thumb")
  point_at(tab, resting(first_pinhole))
  tab.pointer_down()
  expect flow_in_a_second(tab) == [194, 194, 0] and tab.count(css(".chart circle")) == 0
  tab.pointer_up()
  expect flow_in_a_second(tab)[2] > 0 and tab.count(css(".chart circle")) == 1
}

// With only the pinhole open, the flow is √(60,000 / (0.64 + 12 × 0.006 + 80)), which is 27.
test "a kink or a foot stops the nozzle, until it's pressed again" {
  set_time_limit(120s)
  var twins = Twins()
  tool = each(Tool.kink, Tool.step)
  twins.press(tool, 30)
  twins.wait(1s)
  expect twins.flow_in_a_second() == [27, 0, 27]
  expect end_pressures(twins.tab) == ["Spigot 60 kPa", "Nozzle 0 kPa"]
  expect twins.tab.has_text(css(".summary"), "blocks the hose 2.8 m along")
  twins.press(tool, 30)
  twins.wait(1s)
  expect twins.flow_in_a_second()[0] == 204
}

test "a gentle fold kinks a dribble, but full blast blows it open" {
  tab = open_patio()
  tab.click("Kink")
  tab.type("Fold", "65")
  click_at(tab, resting(30))
  wait(1s)
  expect flow_in_a_second(tab)[1] == 0
  tab.type("Spigot", "100")
  wait(1s)
  expect flow_in_a_second(tab)[1] > 450
}

test "a dare is ticked off when it's done, and stays ticked" {
  tab = open_patio()
  use_at(tab, :step, 30)
  wait(500ms)
  expect tab.is_visible("0 of 8")
  for spigot in ["100", "0"] {
    tab.type("Spigot", spigot)
    wait(200ms)
    expect tab.count(css(".done")) == 1 and tab.has_text(css(".done"), "Make a leak leap 2 meters")
    expect tab.is_visible("1 of 8")
  }
}

test "the chart marks 350 kPa, and a blister that grows more slowly in slow motion" {
  set_time_limit(120s)
  tab = open_blocked_patio()
  expect tab.attribute(css(".chart line"), "y1") == "10"
  expect tab.texts(css(".chart text")) == ["Blisters at 350 kPa"]
  wait(1s)
  expect tab.attribute(css(".chart .blister"), "cx") == "187"
  expect tab.has_text(css(".summary"), "to relieve the blister")

  // A second of slow motion shrinks away only two fifths of that growth.
  tab.click("Slow motion")
  tab.type("Spigot", "50")
  wait(2300ms)
  expect tab.count(css(".chart .blister")) == 1
  wait(400ms)
  expect tab.count(css(".chart .blister")) == 0
}

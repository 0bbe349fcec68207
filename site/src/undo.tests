// Undo's button and keys. history.tests has what it takes back, and rings.tests its ring.
import test_tabs { css, wait }
import ./geometry { point }
import ./helpers {
  Twins, canvas, click_at, flow_in_a_second, leaks_at, ledger, open_blocked_patio, open_patio,
  splits_at, use_at,
}
import ./tools { Tool }

with test_tabs

test "on a new hose, Undo is grayed out and its keys do nothing" {
  tab = open_patio()
  expect tab.is_disabled("Undo") and tab.has_text(css("#keys"), "Ctrl+Z or ⌘Z is Undo.")
  for key in ["ctrl+z", "meta+z"] { tab.press(key) }

  expect leaks_at(tab, [12]) and flow_in_a_second(tab)[2] > 0
}

test "Undo closes a pinhole while the water runs, and leaves the totals and the list" {
  set_time_limit(120s)
  tab = open_patio()
  use_at(tab, :poke, 30)
  tab.type("Spigot", "100")
  wait(500ms)
  tab.type("Spigot", "60")
  expect (flow_in_a_second(tab)[1] - 351).abs() <= 3
  (totals, done) = (ledger(tab), tab.texts(css(".done")))
  tab.click("Undo")
  expect ledger(tab) == totals and tab.texts(css(".done")) == done and not done.is_empty()
  expect leaks_at(tab, [12]) and tab.is_disabled("Undo")
  expect (flow_in_a_second(tab)[1] - 370).abs() <= 3
}

test "Ctrl+Z takes the tape off the first pinhole, and a second one does nothing" {
  tab = open_patio()
  use_at(tab, :tape, 12)
  tab.type("Spigot", "60")
  expect flow_in_a_second(tab) == [387, 387, 0]
  for _ in 0..2 {
    tab.press("ctrl+z")
    expect (flow_in_a_second(tab)[2] - 39).abs() <= 3
  }
}

test "each press of Undo takes back one more, and the keys still work once it's grayed out" {
  tab = open_patio()
  for tool in [Tool.poke, Tool.tape, Tool.poke] { use_at(tab, tool, 20) }

  use_at(tab, :poke, 25)
  after_each: List<List<Int>> = [[12, 20], [12], [12, 20], [12]]
  for expected in after_each {
    tab.click("Undo")
    expect leaks_at(tab, expected)
  }

  expect tab.is_disabled("Undo")
  tab.press("6")
  expect tab.attribute("Tape", "aria-pressed") == "true"
}

test "a second poke in one place, and tape on the lawn, leave just one thing to take back" {
  tab = open_patio()
  for _ in 0..2 { use_at(tab, :poke, 20) }

  tab.click("Tape")
  click_at(tab, point(300.0, 690.0))
  expect leaks_at(tab, [12, 20])
  tab.click("Undo")
  expect leaks_at(tab, [12]) and tab.is_disabled("Undo")
}

test "Undo leaves the foot, the spigot and the tool as they are" {
  tab = open_patio()
  use_at(tab, :poke, 37)
  use_at(tab, :step, 40)
  wait(300ms)
  tab.type("Spigot", "80")
  expect leaks_at(tab, [12, 37])
  tab.click("Undo")
  wait(200ms)
  expect leaks_at(tab, [12]) and tab.has_text(css(".summary"), "A foot blocks the hose")
  expect tab.value("Spigot") == "80" and tab.attribute("Step", "aria-pressed") == "true"
  tab.type("Spigot", "100")
  wait(200ms)
  expect tab.attribute(css(".chart .blister"), "cx") == "187"
}

test "Start over leaves nothing to take back, and Command+Z works on the patio or the slider" {
  tab = open_patio()
  use_at(tab, :poke, 20)
  expect tab.is_enabled("Undo")
  tab.click("Start over")
  expect tab.is_disabled("Undo")
  wait(1s)
  for focused in [canvas, "Spigot"] {
    use_at(tab, :poke, 25)
    for key in ["z", "ctrl+shift+z"] { tab.press_in(focused, key) }

    expect leaks_at(tab, [12, 25])
    tab.press_in(focused, "meta+z")
    expect leaks_at(tab, [12])
  }
}

test "Undo stays grayed out after a burst, and after its patch" {
  set_time_limit(120s)
  tab = open_blocked_patio()
  wait(5s)
  tab.type("Spigot", "0")
  wait(100ms)
  for (tool, splits) in [(Tool.poke, 1), (Tool.tape, 0), (Tool.poke, 1)] {
    use_at(tab, tool, 37)
    expect tab.is_disabled("Undo")
    tab.press("ctrl+z")
    expect tab.count(css(".chart .split")) == splits
  }
}

test "Undo passes over a burst, its patch and the pin through that, and closes the pinhole before" {
  set_time_limit(120s)
  var twins = Twins()
  twins.press(:poke, 20)
  twins.block(40, 8200ms)
  twins.turn(0)
  twins.wait(1s)
  for tool in [Tool.tape, Tool.poke] {
    twins.press(tool, 37)
    expect splits_at(twins.tab, if tool == :poke { [37] } else { [] })
  }

  expect leaks_at(twins.tab, [12, 20])
  twins.tab.click("Undo")
  expect splits_at(twins.tab, [37]) and leaks_at(twins.tab, [12]) and twins.tab.is_disabled("Undo")
}

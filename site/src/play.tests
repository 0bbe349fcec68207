// The page's clock, and its buttons for slow motion, sound and starting over.
import test_tabs { css, wait }
import ./helpers { flow_in_a_second, ledger, open_patio, use_at }

with test_tabs

test "slow motion runs the water at two fifths of its pace" {
  tab = open_patio()
  tab.click("Slow motion")
  expect flow_in_a_second(tab)[0] is 81 | 82
  tab.click("Slow motion")
  expect flow_in_a_second(tab)[0] == 204
}

test "starting over clears the hose, the ledger and the list" {
  tab = open_patio()
  use_at(tab, :step, 30)
  tab.type("Spigot", "100")
  wait(500ms)
  expect tab.count(css(".done")) > 0
  tab.click("Start over")
  expect ledger(tab) == [0, 0, 0] and tab.count(css(".done")) == 0
  expect tab.attribute("Hold", "aria-pressed") == "true"
  expect tab.value("Spigot") == "15" and flow_in_a_second(tab)[0] == 204
}

test "starting over puts the Fold back, and leaves slow motion and the sound on" {
  tab = open_patio()
  tab.click("Kink")
  tab.type("Fold", "65")
  for label in ["Slow motion", "Sound", "Start over", "Kink"] { tab.click(label) }

  expect tab.value("Fold") == "150" and flow_in_a_second(tab)[0] is 81 | 82
  for label in ["Slow motion", "Sound"] { expect tab.attribute(label, "aria-pressed") == "true" }
}

test "no water runs while the tab is hidden" {
  tab = open_patio()
  before = ledger(tab)[0]
  tab.hide()
  wait(10m)
  tab.show()
  wait(200ms)
  expect before < ledger(tab)[0] < before + 70
}

test "the sound is off until it's asked for, and can be turned off again" {
  tab = open_patio()
  for expected in ["false", "true", "false"] {
    expect tab.attribute("Sound", "aria-pressed") == expected
    tab.click("Sound")
    wait(200ms)
  }
}

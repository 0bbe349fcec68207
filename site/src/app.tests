import test_tabs { wait }
import ./helpers { canvas, end_pressures, ledger, open_patio, summary_of }

with test_tabs

// This is the example in README.md.
test "a foot in the middle of the patio blocks the hose, which blisters and bursts at full blast" {
  set_time_limit(120s)
  tab = open_patio()
  tab.click("Step")
  tab.click(canvas)
  wait(1s)
  tab.type("Spigot", "100")
  wait(1s)
  blocked = "A foot blocks the hose 3.3 m along. Nothing gets past it."
  expect end_pressures(tab) == ["Spigot 397 kPa", "Nozzle 0 kPa"]
  expect summary_of(tab)
    == "{blocked} Turn the spigot down or free the flow to relieve the blister."
  wait(8s)
  expect summary_of(tab) == "{blocked} A split 3.0 m along is stealing the water."
}

test "random clicks and keys don't break the page" {
  set_time_limit(120s)
  tab = open_patio()
  tab.run_random_steps(30)
  figures = ledger(tab)
  expect figures[0] == figures[1] + figures[2]
}

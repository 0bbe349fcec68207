// Where a press lands among the things on the hose, as the page draws them.
import test_tabs { css }
import ./helpers { Twins, click_at, leaks_at, splits_at }

with test_tabs

// There's a foot on 40, and the tape on 37 lies over one end of a patch at 36.
fn tape_over_patch() -> Twins {
  var twins = Twins()
  twins.block(40, 2s)
  twins.press(:poke, 37)
  twins.wait(5s)
  twins.turn(0)
  twins.press(:poke, 36)
  twins.wait(1s)
  for place in [36, 37] { twins.press(:tape, place) }

  twins
}

test "a pin on a strip of tape goes through that, and not through the patch beneath it" {
  set_time_limit(120s)
  twins = tape_over_patch()
  (tab, joints) = (twins.tab, twins.garden.hose.joints)
  expect leaks_at(tab, [12]) and splits_at(tab, [])
  tab.click("Poke")

  // The second press lands on the pinhole that the first has opened.
  for _ in 0..2 {
    click_at(tab, joints[37])
    expect leaks_at(tab, [12, 37]) and splits_at(tab, [])
  }

  tab.click("Undo")
  expect leaks_at(tab, [12])
  click_at(tab, joints[36].mix(joints[35], 0.5))
  expect leaks_at(tab, [12]) and splits_at(tab, [36])
}

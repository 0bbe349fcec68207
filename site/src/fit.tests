// How the page fits on screens of different sizes.
import test_tabs { BrowserTab, css, open_blank_tab, wait }
import ./helpers { canvas, has_whole_undo_ring, open_patio, resting, use_at }
import ./tools { Tool }

with test_tabs

// Whether the whole of this is in a window of this size, as the page is now scrolled.
fn is_in_window(tab: BrowserTab, target: Str, width: Int, height: Int) -> Bool {
  box = tab.bounding_box(target)
  0.0 <= box.x <= F64(width) - box.width and 0.0 <= box.y <= F64(height) - box.height
}

test "on a phone that's held sideways, the patio and the tools stay in sight as Undo is pressed" {
  set_time_limit(120s)
  tab = open_patio()
  tab.resize(844, 390, pixel_ratio: 2.0)
  wait(100ms)
  use_at(tab, :poke, 21)
  tab.click("Undo")
  wait(100ms)
  expect has_whole_undo_ring(tab, resting(21))
  for target in [canvas, "Hold", "Kink", "Step", "Poke", "Thumb", "Tape", "Undo"] {
    expect is_in_window(tab, target, 844, 390)
  }

  expect not tab.overflows_horizontally(css("html, button"))
}

test "on any screen and with any tool, the patio and all the buttons fit together, with their labels" {
  set_time_limit(4m)
  tab = open_blank_tab()

  // A touch screen has larger type.
  if each(false, true) { tab.add_touch_screen() }
  tab.visit("/")
  tab.set_frame_rate(10)
  var misfits = List<Text>()
  for (width, height) in [
    (568, 320), (640, 320), (667, 375), (740, 360), (844, 340), (844, 390), (932, 430), (960, 500),
    (960, 540), (992, 600), (1024, 400), (1280, 800), (320, 568), (320, 640), (390, 800),
    (768, 1024),
  ] {
    tab.resize(width, height)
    for tool in Tool.all {
      tab.press(tool.shortcut())
      boxes = tab.bounding_boxes(css("canvas, button"))
      top = boxes.map(box => box.y).min() else panic("there's a canvas")
      is_too_tall = boxes.any(box => box.y + box.height - top > F64(height))
      if is_too_tall or tab.overflows_horizontally(css("html, button")) {
        misfits.push("{tool.label} at {width} by {height}")
      }
    }
  }

  expect misfits == []
}

test "the four buttons' labels fit, on a laptop and on a phone" {
  tab = open_patio()
  for (width, height) in [(1280, 800), (390, 800), (320, 640)] {
    tab.resize(width, height)
    var edge = 0.0
    for label in ["Slow motion", "Sound", "Undo", "Start over"] {
      box = tab.bounding_box(label)
      expect edge <= box.x and box.width >= 44.0 and not tab.overflows_horizontally(label)
      edge = box.x + box.width
    }

    expect edge <= F64(width) and not tab.overflows_horizontally(css("html"))
  }
}

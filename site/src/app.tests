import test_tabs { BrowserTab, css, open_tab, wait }

with test_tabs

// Only the light of nearly all the segments, arriving in step, is bright enough to look white.
fn is_middle_white(tab: BrowserTab) -> Bool {
  box = tab.bounding_box(css(".sky canvas"))
  tab.color_at(css(".sky canvas"), box.width / 2.0, box.height / 2.0).b > 250
}

test "a shake scatters the star, and the motors gather it again" {
  tab = open_tab("/")
  tab.set_frame_rate(10)
  wait(100ms)
  expect is_middle_white(tab)
  tab.click("Shake the frame")
  wait(2s)
  expect not is_middle_white(tab)
  wait(15s)
  expect is_middle_white(tab)
}

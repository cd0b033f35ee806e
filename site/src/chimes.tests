import test_tabs { wait }
import ./helpers { expect_not_pressed, is_middle_white, open_page, segment }

expect pitch(:a1) == 196.0 and pitch(:a6) == 392.0 and pitch(:a4).is_near(293.67, 0.01)

test "the sound is off at first, and the mirror works as it's turned on and off" with test_tabs {
  tab = open_page()
  expect_not_pressed(tab, ["Sound"])
  for expected in ["true", "false", "true"] {
    tab.click("Sound")
    expect tab.attribute("Sound", "aria-pressed") == expected
    tab.click("Start over")
    tab.click(segment("B2"))
    tab.click("Shake the frame")
    wait(500ms)
    expect not is_middle_white(tab)
  }
}

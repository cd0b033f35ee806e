import test_tabs { open_blank_tab, open_tab, wait }
import ./helpers { expect_pressed, gauges, is_middle_white, open_page, status }

with test_tabs

test "at first a breeze ripples the star, without breaking it" {
  tab = open_tab("/")
  tab.set_frame_rate(10)
  wait(3s)
  expect_pressed(tab, ["Breeze"])
  expect gauges(tab)[1] != "0 nm" and is_middle_white(tab)
}

test "nothing moves by itself for someone who has asked for less motion" {
  tab = open_blank_tab()
  tab.set_reduced_motion(true)
  tab.visit("/")
  tab.set_frame_rate(10)
  wait(3s)
  expect gauges(tab)[..2] == ["100%", "0 nm"]
}

test "a gale scatters the star" {
  tab = open_page()
  tab.click("Gale")
  wait(3s)
  expect not is_middle_white(tab)
}

test "a shake is still dancing after ten seconds in slow motion, but not at full speed" {
  set_time_limit(120s)
  tab = open_page()
  tab.click("Slow")
  tab.click("Shake the frame")
  wait(10s)
  expect status(tab) == "Each swinging segment throws its own copy of the star."
  tab.click("Slow")
  wait(10s)
  expect status(tab) == "The light is arriving in step."
}

test "a hidden tab carries on from where it was" {
  tab = open_page()
  tab.click("Shake the frame")
  tab.hide()
  wait(1m)
  tab.show()
  wait(500ms)
  expect status(tab) == "Each swinging segment throws its own copy of the star."
}

import test_tabs { open_blank_tab, open_tab, wait }
import ./helpers {
  chosen, expect_not_pressed, expect_pressed, experiment, gauges, is_middle_white, open_page,
  segment, start_challenge, status,
}

with test_tabs

test "at first a breeze ripples the star, without breaking it" {
  tab = open_tab("/")
  tab.set_frame_rate(10)
  wait(3s)
  expect_pressed(tab, ["Breeze"])
  expect gauges(tab)[1] != "0 nm" and is_middle_white(tab)
}

test "nothing moves by itself for someone who has asked for less motion" {
  tab = open_blank_tab()
  tab.set_reduced_motion(true)
  tab.visit("/")
  tab.set_frame_rate(10)
  wait(3s)
  expect gauges(tab)[..2] == ["100%", "0 nm"]
}

test "a gale scatters the star" {
  tab = open_page()
  tab.click("Gale")
  wait(3s)
  expect not is_middle_white(tab)
}

test "a shake is still dancing after ten seconds in slow motion, but not at full speed" {
  set_time_limit(120s)
  tab = open_page()
  tab.click("Slow")
  tab.click("Shake the frame")
  wait(10s)
  expect status(tab) == "Each swinging segment throws its own copy of the star."
  tab.click("Slow")
  wait(10s)
  expect status(tab) == "The light is arriving in step."
}

test "a hidden tab carries on from where it was" {
  tab = open_page()
  tab.click("Shake the frame")
  tab.hide()
  wait(1m)
  tab.show()
  wait(500ms)
  expect status(tab) == "Each swinging segment throws its own copy of the star."
}

test "a fresh start keeps the player's choices, but for the view, and a challenge's wind" {
  tab = open_page()
  for button in ["Tune", segment("C3"), "Fine", "Names", "Slow", "Gale", "Close-up"] {
    tab.click(button)
  }

  for (start, is_close) in [(Text("Start over"), false), (experiment("Two mirrors"), true)] {
    tab.click(start)
    expect tab.attribute("Close-up", "aria-pressed") == "{is_close}" and chosen(tab) == "C3"
    expect_pressed(tab, ["Tune", "Fine", "Names", "Slow", "Gale"])
  }

  start_challenge(tab, 3)
  expect_not_pressed(tab, ["Close-up"])
  expect_pressed(tab, ["Still", "Tune", "Fine", "Names", "Slow"])
  expect chosen(tab) == "C3" and tab.is_focused(segment("C3"))
}

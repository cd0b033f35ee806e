import test_tabs { css, wait }
import ./helpers {
  gauges, has_spot_at, marker_at, nudge, open_page, point_at_mirror, sky_at, switch_motors_off,
  try_experiment, use_tool,
}

with test_tabs

test "each name is on its own spot, and goes when that's covered" {
  set_time_limit(120s)
  tab = open_page()
  try_experiment(tab, "The Big Dipper")
  wait(10s)
  expect tab.count(css(".marker")) == 0
  point_at_mirror(tab, -1.732, -1.0)
  expect tab.texts(css(".marker")) == ["B6"]

  tab.click("Names")
  expect tab.texts(css(".marker")) == ["A1", "A2", "A3", "B2", "B3", "B6", "C6"]
  expect marker_at(tab, "B3") == (5.7, 1.5) and marker_at(tab, "C6") == (-4.5, -2.0)
  use_tool(tab, "Cover", ["A2"])
  expect tab.texts(css(".marker")) == ["A1", "A3", "B2", "B3", "B6", "C6"]
}

// The first dark stripe is at (0.217, 0.125) in the wide view, and the next bright one twice as
// far.
test "the close-up spreads the stripes by eight thirds, and can be undone" {
  tab = open_page()
  try_experiment(tab, "Two mirrors")
  expect sky_at(tab, 0.577, 0.333).r < 100 and has_spot_at(tab, 1.155, 0.667)
  expect has_spot_at(tab, 0.217, 0.125)
  tab.click("Close-up")
  wait(200ms)
  expect sky_at(tab, 0.217, 0.125).r < 100
}

test "a name stays on its spot in the close-up" {
  set_time_limit(120s)
  tab = open_page()
  try_experiment(tab, "The Big Dipper")
  tab.click("Names")
  tab.click("Close-up")
  wait(12s)
  expect marker_at(tab, "A1") == (-5.6, -4.0)
  expect sky_at(tab, -5.6, -4.0).r > 100 and sky_at(tab, -5.6, 4.0).r < 30
}

test "a spot has its name only once it's more than 1,000 nm out, and while it's uncovered" {
  tab = open_page()
  switch_motors_off(tab)
  for button in ["Tune", "Names"] { tab.click(button) }
  nudge(tab, "Right", times: 2)
  expect gauges(tab)[..2] == ["91%", "577 nm"] and tab.texts(css(".marker")) == []
  tab.click("Fine")
  nudge(tab, "Right")
  expect gauges(tab)[..2] == ["90%", "606 nm"] and tab.texts(css(".marker")) == ["A1"]
  use_tool(tab, "Cover", ["A1"])
  expect gauges(tab)[..2] == ["100%", "606 nm"] and tab.texts(css(".marker")) == []
}

import test_tabs { css, wait }
import ./helpers {
  chosen, dipper_spots, edges, expect_dipper_intact, expect_no_sway, gauges, has_spot_at, marker_at,
  nudge, open_dipper, open_page, point_at_mirror, put_finger, segment, sky_at, slide_finger, status,
  switch_motors_off, tap_mirror, tilt, try_experiment, use_tool,
}

with test_tabs

test "Raise and Lower move the whole segment, and its edges say by how much" {
  set_time_limit(120s)
  tab = open_page()
  switch_motors_off(tab)
  tab.click("Tune")
  expect chosen(tab) == "A1"
  nudge(tab, "Raise")
  for pause in [0s, 5s] {
    wait(pause)
    expect gauges(tab)[..2] == ["79%", "500 nm"]
    expect edges(tab) == ["Hub +500", "A2 +500", "A6 +500", "B1 +500", "C1 +500", "C6 +500"]
    expect tilt(tab) == ["0 sideways", "0 up or down"]
  }

  tab.click(segment("B1"))
  expect chosen(tab) == "B1" and edges(tab) == ["A1 −500", "C1 0", "C6 0"]
  tab.click(segment("A1"))
  nudge(tab, "Raise")
  expect gauges(tab)[..2] == ["98%", "1,000 nm"]
  nudge(tab, "Lower")
  tab.click("Fine")
  nudge(tab, "Lower", times: 10)
  expect gauges(tab)[..2] == ["100%", "0 nm"]
  expect edges(tab) == ["Hub 0", "A2 0", "A6 0", "B1 0", "C1 0", "C6 0"]
}

test "Down tilts a segment as far as its stop, and Up brings it back" {
  set_time_limit(120s)
  tab = open_page()
  switch_motors_off(tab)
  tab.click("Tune")
  nudge(tab, "Down")
  expect gauges(tab)[..2] == ["97%", "250 nm"] and tilt(tab) == ["0 sideways", "500 down"]
  expect edges(tab) == ["Hub +250", "A2 +125", "A6 +125", "B1 −250", "C1 −125", "C6 −125"]
  nudge(tab, "Down", times: 14)
  expect gauges(tab)[..2] == ["89%", "3,750 nm"] and has_spot_at(tab, 0.0, 7.5)
  for way in ["Down", "Left"] {
    nudge(tab, way)
    expect tilt(tab) == ["0 sideways", "7,500 down"]
  }

  nudge(tab, "Up", times: 15)
  expect gauges(tab)[..2] == ["100%", "0 nm"]
}

test "a motor undoes a nudge, and without one a nudge moves the stripes, unless it's covered" {
  set_time_limit(120s)
  tab = open_page()
  tab.click("Tune")
  tab.click("Raise")
  expect edges(tab)[0] == "Hub +500"
  wait(2s)
  expect gauges(tab)[0] == "100%"

  try_experiment(tab, "Two mirrors")
  wait(12s)
  switch_motors_off(tab)
  use_tool(tab, "Tune", ["A3"])
  expect has_spot_at(tab, 0.0, 0.0)
  nudge(tab, "Raise")
  expect gauges(tab)[0] == "2%" and sky_at(tab, 0.0, 0.0).r < 100
  nudge(tab, "Raise")
  expect gauges(tab)[0] == "92%"

  use_tool(tab, "Tune", ["A1"])
  across = List.filled_by(21, i => F64(i - 10) * 0.3)
  picture = across.map(x => sky_at(tab, x, 0.0))
  nudge(tab, "Raise")
  expect edges(tab)[0] == "Hub +500" and across.map(x => sky_at(tab, x, 0.0)) == picture
}

test "Tune leaves the Big Dipper alone, but for the spot that's nudged" {
  set_time_limit(120s)
  tab = open_dipper()
  tab.click("Tune")
  tap_mirror(tab, 0.0, 0.0)
  expect_no_sway(tab)
  point_at_mirror(tab, 2.76, 0.0)
  tab.pointer_down()
  point_at_mirror(tab, 1.5, 0.0)
  tab.pointer_up()
  expect_no_sway(tab)
  expect chosen(tab) == "A1"
  tab.click(segment("B6"))
  expect_no_sway(tab)
  expect_dipper_intact(tab)
  expect chosen(tab) == "B6" and tilt(tab) == ["6,900 left", "300 up"]

  nudge(tab, "Right")
  expect tilt(tab) == ["6,400 left", "300 up"] and marker_at(tab, "B6") == (-6.4, -0.3)
  for (label, x, y) in dipper_spots[1..] { expect marker_at(tab, label) == (x, y) }
}

test "a drag chooses its hexagon, which can't be nudged until it's let go" {
  tab = open_page()
  switch_motors_off(tab)
  tab.click("Tune")
  put_finger(tab, 1, -1.732, -1.0)
  slide_finger(tab, 1, -1.432, -1.0)
  expect chosen(tab) == "B6"
  before = edges(tab)
  tab.click("Raise")
  expect edges(tab) == before

  // Another hexagon can be chosen and nudged meanwhile.
  tab.press_in(segment("A3"), "enter")
  slide_finger(tab, 1, -1.332, -1.0)
  tab.click("Raise")
  tab.finger_up()
  expect chosen(tab) == "A3" and edges(tab)[0] == "Hub +500"
  tab.click(segment("B6"))
  tab.click("Raise")
  expect edges(tab) == ["A6 +500", "C5 +500", "C6 +500"]
}

test "only Tune chooses, by the keyboard's drag too" {
  tab = open_page()
  use_tool(tab, "Cover", ["C2"])
  tab.press_in(segment("B4"), "shift+left")
  expect tab.count(css(".readings, .nudges")) == 0
  tab.click("Tune")
  expect chosen(tab) == "A1"
  tab.press_in(segment("B4"), "shift+left")
  expect chosen(tab) == "B4" and tab.count(css(".readings, .nudges")) == 2
}

test "the readings hold still while a gale swings the hexagon" {
  tab = open_page()
  switch_motors_off(tab)
  tab.click("Gale")
  tab.click("Tune")
  wait(1s)
  nudge(tab, "Right")
  expect status(tab) == "Each swinging segment throws its own copy of the star."
  expect tilt(tab) == ["500 right", "0 up or down"]
  expect edges(tab) == ["Hub 0", "A2 +217", "A6 −217", "B1 0", "C1 +217", "C6 −217"]
}

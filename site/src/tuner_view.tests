import test_tabs { BrowserTab, TestColor, css, wait }
import ./helpers {
  chosen, dipper_spots, edges, expect_dipper_intact, expect_no_sway, gauges, has_spot_at,
  is_middle_white, marker_at, middle_in_sky, mirror_at, nudge, open_dipper, open_page,
  point_at_mirror, put_finger, segment, sky_at, slide_finger, status, switch_motors_off, tap_mirror,
  tilt, try_experiment, use_tool,
}
import ./layout { Place }

with test_tabs

test "Raise and Lower move the whole segment, and its edges say by how much" {
  set_time_limit(120s)
  tab = open_page()
  switch_motors_off(tab)
  tab.click("Tune")
  expect chosen(tab) == "A1"
  nudge(tab, "Raise")
  for pause in [0s, 5s] {
    wait(pause)
    expect gauges(tab)[..2] == ["79%", "500 nm"]
    expect edges(tab) == ["Hub +500", "A2 +500", "A6 +500", "B1 +500", "C1 +500", "C6 +500"]
    expect tilt(tab) == ["0 sideways", "0 up or down"]
  }

  tab.click(segment("B1"))
  expect chosen(tab) == "B1" and edges(tab) == ["A1 −500", "C1 0", "C6 0"]
  tab.click(segment("A1"))
  nudge(tab, "Raise")
  expect gauges(tab)[..2] == ["98%", "1,000 nm"]
  nudge(tab, "Lower")
  tab.click("Fine")
  nudge(tab, "Lower", times: 10)
  expect gauges(tab)[..2] == ["100%", "0 nm"]
  expect edges(tab) == ["Hub 0", "A2 0", "A6 0", "B1 0", "C1 0", "C6 0"]
}

test "Down tilts a segment as far as its stop, and Up brings it back" {
  set_time_limit(120s)
  tab = open_page()
  switch_motors_off(tab)
  tab.click("Tune")
  nudge(tab, "Down")
  expect gauges(tab)[..2] == ["97%", "250 nm"] and tilt(tab) == ["0 sideways", "500 down"]
  expect edges(tab) == ["Hub +250", "A2 +125", "A6 +125", "B1 −250", "C1 −125", "C6 −125"]
  nudge(tab, "Down", times: 14)
  expect gauges(tab)[..2] == ["89%", "3,750 nm"] and has_spot_at(tab, 0.0, 7.5)
  tab.click("Close-up")
  expect middle_in_sky(tab, css(".spot-arrow")) == (0.0, 7.9)
  for way in ["Down", "Left"] {
    nudge(tab, way)
    expect tilt(tab) == ["0 sideways", "7,500 down"]
  }

  nudge(tab, "Up", times: 15)
  expect gauges(tab)[..2] == ["100%", "0 nm"]
}

test "a motor undoes a nudge, and without one a nudge moves the stripes, unless it's covered" {
  set_time_limit(120s)
  tab = open_page()
  tab.click("Tune")
  tab.click("Raise")
  expect edges(tab)[0] == "Hub +500"
  wait(2s)
  expect gauges(tab)[0] == "100%"

  try_experiment(tab, "Two mirrors")
  wait(12s)
  switch_motors_off(tab)
  use_tool(tab, "Tune", ["A3"])
  expect has_spot_at(tab, 0.0, 0.0)
  nudge(tab, "Raise")
  expect gauges(tab)[0] == "2%" and sky_at(tab, 0.0, 0.0).r < 100
  nudge(tab, "Raise")
  expect gauges(tab)[0] == "92%" and tab.count(css(".spot-ring")) == 1

  use_tool(tab, "Tune", ["A1"])
  across = List.filled_by(21, i => F64(i - 10) * 0.3)
  picture = across.map(x => sky_at(tab, x, 0.0))
  nudge(tab, "Raise")
  expect edges(tab)[0] == "Hub +500" and across.map(x => sky_at(tab, x, 0.0)) == picture
  expect tab.count(css(".spot-ring, .spot-arrow")) == 0
}

test "Tune leaves the Big Dipper alone, but for the spot that's nudged" {
  set_time_limit(120s)
  tab = open_dipper()
  tab.click("Tune")
  tap_mirror(tab, 0.0, 0.0)
  expect_no_sway(tab)
  point_at_mirror(tab, 2.76, 0.0)
  tab.pointer_down()
  point_at_mirror(tab, 1.5, 0.0)
  tab.pointer_up()
  expect_no_sway(tab)
  expect chosen(tab) == "A1"
  tab.click(segment("B6"))
  expect_no_sway(tab)
  expect_dipper_intact(tab)
  expect chosen(tab) == "B6" and tilt(tab) == ["6,900 left", "300 up"]

  nudge(tab, "Right")
  expect tilt(tab) == ["6,400 left", "300 up"] and marker_at(tab, "B6") == (-6.4, -0.3)
  for (label, x, y) in dipper_spots[1..] { expect marker_at(tab, label) == (x, y) }
}

test "a drag chooses its hexagon, which can't be nudged until it's let go" {
  tab = open_page()
  switch_motors_off(tab)
  tab.click("Tune")
  put_finger(tab, 1, -1.732, -1.0)
  slide_finger(tab, 1, -1.432, -1.0)
  expect chosen(tab) == "B6"
  before = edges(tab)
  tab.click("Raise")
  expect edges(tab) == before

  // Another hexagon can be chosen and nudged meanwhile.
  tab.press_in(segment("A3"), "enter")
  slide_finger(tab, 1, -1.332, -1.0)
  tab.click("Raise")
  tab.finger_up()
  expect chosen(tab) == "A3" and edges(tab)[0] == "Hub +500"
  tab.click(segment("B6"))
  tab.click("Raise")
  expect edges(tab) == ["A6 +500", "C5 +500", "C6 +500"]
}

test "only Tune chooses, by the keyboard's drag too" {
  tab = open_page()
  use_tool(tab, "Cover", ["C2"])
  tab.press_in(segment("B4"), "shift+left")
  expect tab.count(css(".readings, .nudges")) == 0
  tab.click("Tune")
  expect chosen(tab) == "A1"
  tab.press_in(segment("B4"), "shift+left")
  expect chosen(tab) == "B4" and tab.count(css(".readings, .nudges")) == 2
}

test "the readings hold still while a gale swings the hexagon" {
  tab = open_page()
  switch_motors_off(tab)
  tab.click("Gale")
  tab.click("Tune")
  wait(1s)
  nudge(tab, "Right")
  expect status(tab) == "Each swinging segment throws its own copy of the star."
  expect tilt(tab) == ["500 right", "0 up or down"]
  expect edges(tab) == ["Hub 0", "A2 +217", "A6 −217", "B1 0", "C1 +217", "C6 −217"]
}

fn outlined(tab: BrowserTab) -> List<Place> {
  wait(200ms)
  Place.all.filter(place => {
    mirror_at(tab, place.center().x + 0.5, place.center().y)
      == TestColor { r: 255, g: 255, b: 255, a: 255 }
  })
}

test "the chosen hexagon and its spot are marked, only with Tune, and the star still shows" {
  set_time_limit(120s)
  tab = open_page()
  switch_motors_off(tab)
  expect outlined(tab) == [] and tab.count(css(".spot-ring")) == 0
  tab.click("Tune")
  expect outlined(tab) == [:a1] and tab.name_of(segment("A1")) == "Segment A1, motor off, chosen"
  expect middle_in_sky(tab, css(".spot-ring")) == (0.0, 0.0) and is_middle_white(tab)

  tab.click(segment("C4"))
  expect outlined(tab) == [:c4] and tab.name_of(segment("A1")) == "Segment A1, motor off"
  nudge(tab, "Left", times: 4)
  nudge(tab, "Up", times: 2)
  expect middle_in_sky(tab, css(".spot-ring")) == (-2.0, -1.0)
  tab.click("Flick")
  expect outlined(tab) == [] and tab.count(css(".spot-ring")) == 0
}

// The close-up reaches to a tilt of 3.375.
test "an arrow takes the ring's place just when the spot leaves the close-up, and points at it" {
  (way, x, y, turn) = each(
    ("Right", 1.0, 0.0, "0"),
    ("Down", 0.0, 1.0, "1.57"),
    ("Left", -1.0, 0.0, "3.14"),
    ("Up", 0.0, -1.0, "-1.57"),
  )

  tab = open_page()
  switch_motors_off(tab)
  tab.click("Tune")
  tab.click("Close-up")
  nudge(tab, way, times: 6)
  expect middle_in_sky(tab, css(".spot-ring, .spot-arrow")) == (8.0 * x, 8.0 * y)
  nudge(tab, way)
  expect tab.count(css(".spot-ring")) == 0
  expect middle_in_sky(tab, css(".spot-arrow")) == (7.9 * x, 7.9 * y)
  expect (tab.attribute(css(".spot-arrow"), "style") else "").contains("rotate: {turn}")
  tab.click("Close-up")
  expect middle_in_sky(tab, css(".spot-ring, .spot-arrow")) == (3.5 * x, 3.5 * y)
}

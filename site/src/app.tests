import test_tabs { BrowserTab, TestColor, becomes_true, css, wait }
import ./helpers {
  expect_dipper_intact, gauges, has_spot_at, is_middle_white, mirror_at, open_dipper,
  open_on_device, open_page, segment, status, switch_motors_off, tap_mirror, try_experiment,
  use_tool,
}
import ./layout { Place }

with test_tabs

test "a shake scatters the star, and the motors gather it again" {
  set_time_limit(120s)
  tab = open_page()
  expect is_middle_white(tab)
  tab.click("Shake the frame")
  wait(2s)
  expect not is_middle_white(tab)
  wait(15s)
  expect is_middle_white(tab)
}

test "README.md's example runs as shown" {
  set_time_limit(120s)
  tab = open_on_device(false)
  tab.click("Still")
  switch_motors_off(tab)
  tab.click("Shake the frame")
  wait(10s)
  expect not is_middle_white(tab)
  expect status(tab) == "18 segments are out of line, and their motors are off."
  tab.click("Switch on")
  wait(20s)
  expect is_middle_white(tab) and gauges(tab)[0] == "100%"
  expect status(tab) == "The light is arriving in step."
}

test "a flicked segment's spot stays out while its motor is off, and comes home once it's on" {
  set_time_limit(120s)
  tab = open_page()
  use_tool(tab, "Motor", ["C2"])
  expect tab.name_of(segment("C2")) == "Segment C2, motor off"
  tab.click("Flick")
  tap_mirror(tab, 1.732 + 0.35, 0.0)
  wait(9s)
  expect has_spot_at(tab, 4.0, 0.0) and not has_spot_at(tab, -4.0, 0.0)

  use_tool(tab, "Motor", ["C2"])
  wait(8s)
  expect not has_spot_at(tab, 4.0, 0.0) and is_middle_white(tab)
}

test "covering a segment takes away its own spot, and leaves another's" {
  set_time_limit(120s)
  tab = open_page()
  use_tool(tab, "Motor", ["C2", "C5"])
  tab.click("Flick")
  tap_mirror(tab, 1.732 + 0.35, 0.0)
  tap_mirror(tab, -1.732 - 0.35, 0.0)
  wait(9s)
  expect has_spot_at(tab, 4.0, 0.0) and has_spot_at(tab, -4.0, 0.0)

  use_tool(tab, "Cover", ["C2"])
  expect tab.name_of(segment("C2")) == "Segment C2, covered, motor off"
  expect not has_spot_at(tab, 4.0, 0.0) and has_spot_at(tab, -4.0, 0.0)
  use_tool(tab, "Cover", ["C2"])
  expect has_spot_at(tab, 4.0, 0.0) and has_spot_at(tab, -4.0, 0.0)
}

test "covers and switches leave a stranded segment where it is" {
  set_time_limit(120s)
  tab = open_page()
  try_experiment(tab, "Out of step")
  wait(20s)

  // The largest step is between these two.
  for tool in ["Cover", "Motor"] {
    tab.click(tool)
    for label in ["A1", "A1", "C1", "C1"] { tab.click(segment(label)) }
  }

  tab.click("All on")
  tab.click("All off")
  tab.click("Cover")
  tab.click("Cover all")
  tab.click("Uncover all")
  wait(2s)
  expect gauges(tab) == ["6%", "1,889 nm", "18 of 18", "0 of 18"]
}

test "the mirror's picture shows a cover and a stopped motor on the right hexagons" {
  tab = open_page()
  use_tool(tab, "Cover", ["B1"])
  use_tool(tab, "Motor", ["B4"])
  expect mirror_at(tab, 0.25, -2.0).r < 60 and mirror_at(tab, 0.25, 2.0).r > 120
  expect mirror_at(tab, 0.0, 2.1) == TestColor { r: 201, g: 42, b: 61, a: 255 }
  expect mirror_at(tab, 0.0, 1.12).g > 90
}

test "the keyboard works a segment once for each press, and the right button doesn't" {
  tab = open_page()
  tab.click("Cover")
  tab.press_in(segment("A3"), "enter")
  expect tab.name_of(segment("A3")) == "Segment A3, covered"
  tab.right_click(segment("A3"))
  expect tab.name_of(segment("A3")) == "Segment A3, covered"
  tab.press_in(segment("A3"), "space")
  expect tab.name_of(segment("A3")) == "Segment A3"
}

test "nothing goes wrong when someone presses things at random" {
  set_time_limit(120s)
  open_page().run_random_steps(40)
}

test "only the lamps round a stranded segment turn red, and its glass leans with it" {
  set_time_limit(120s)
  tab = open_page()
  expect mirror_at(tab, 1.732, 0.5).g > 200 and mirror_at(tab, 2.3, 0.0).r < 60
  use_tool(tab, "Motor", ["C2"])
  tab.click("Flick")
  tap_mirror(tab, 1.732 + 0.35, 0.0)
  wait(8s)

  // The first is between C2 and B3, and the second between C5 and B5.
  (near, far) = (mirror_at(tab, 1.732, 0.5), mirror_at(tab, -1.732, 0.5))
  expect near.r > 200 and near.g < 100 and far.r < 100 and far.g > 200
  expect mirror_at(tab, 2.3, 0.0).r > 120
}

// The colors along a line through the teeth of a segment's gear.
fn gear_colors(tab: BrowserTab, x: F64, y: F64) -> List<TestColor> {
  List.filled_by(7, i => mirror_at(tab, x + 0.02 * F64(i - 3), y + 0.07))
}

// The breeze is too light to move a hexagon in the picture, but it keeps the motors busy.
test "a gear turns only while its motor works" {
  tab = open_page()
  use_tool(tab, "Cover", ["A1"])
  before = gear_colors(tab, 0.0, -1.0)
  wait(1s)
  expect gear_colors(tab, 0.0, -1.0) == before
  tab.click("Breeze")
  expect becomes_true(3s, () => {
    now = gear_colors(tab, 0.0, -1.0)
    [0, 1, 2, 3, 4, 5, 6].any(i => (now[i].r - before[i].r).abs() > 60)
  })
}

// README.md says how long this watches.
test "left alone for two minutes, the page keeps the Big Dipper just as it is" {
  set_time_limit(240s)
  tab = open_dipper()
  covers_and_switches = Place.all.map(place => tab.name_of(segment(place.label)))
  for _ in 0..12 {
    wait(10s)
    expect_dipper_intact(tab)
    expect status(tab) == "7 segments are out of line, and their motors are off."
    expect Place.all.map(place => tab.name_of(segment(place.label))) == covers_and_switches
  }
}

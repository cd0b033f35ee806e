import test_tabs { wait }
import ./helpers {
  gauges, has_spot_at, is_middle_white, leave_close_up, open_page, segment, sky_at, status,
  switch_motors_off, try_experiment, use_tool,
}
import ./layout { Place }

with test_tabs

test "eighteen stars stand in the mirror's own pattern, until the motors gather them" {
  set_time_limit(120s)
  tab = open_page()
  try_experiment(tab, "Eighteen stars")
  wait(7s)
  for place in Place.all {
    expect has_spot_at(tab, place.center().x * 3.2, place.center().y * 3.2)
  }

  expect not has_spot_at(tab, 0.0, 0.0)
  expect status(tab) == "18 segments are out of line, and their motors are off."
  tab.click("Switch on")
  wait(18s)
  expect is_middle_white(tab) and gauges(tab)[3] == "18 of 18"
}

test "covering any of the eighteen stars takes away that one, and uncovering brings it back" {
  set_time_limit(120s)
  tab = open_page()
  try_experiment(tab, "Eighteen stars")
  wait(7s)
  for place in Place.all {
    use_tool(tab, "Cover", [place.label])
    dark = Place.all.filter(other => {
      not has_spot_at(tab, other.center().x * 3.2, other.center().y * 3.2)
    })

    expect dark == [place] and gauges(tab)[2] == "17 of 18"
    tab.click(segment(place.label))
  }
}

// These two are 2 widths apart, so a dark stripe lies a quarter of a unit along the line between
// them.
test "two mirrors make stripes" {
  tab = open_page()
  try_experiment(tab, "Two mirrors")
  leave_close_up(tab)
  expect gauges(tab)[2..] == ["2 of 18", "18 of 18"]
  dark = sky_at(tab, 0.217, 0.125).r
  expect dark < 100 and has_spot_at(tab, 0.433, 0.25) and has_spot_at(tab, -0.125, 0.217)
}

test "segments that are out of step spoil the point, though every spot is in the middle" {
  set_time_limit(120s)
  tab = open_page()
  try_experiment(tab, "Out of step")
  leave_close_up(tab)
  wait(8s)
  expect not is_middle_white(tab) and gauges(tab)[2..] == ["18 of 18", "0 of 18"]
}

test "an experiment replaces the one before, and starting over clears it" {
  set_time_limit(120s)
  tab = open_page()
  try_experiment(tab, "Eighteen stars")
  try_experiment(tab, "The Big Dipper")
  wait(7s)
  expect gauges(tab)[2..] == ["7 of 18", "11 of 18"]
  expect has_spot_at(tab, -6.9, -0.3) and has_spot_at(tab, 6.3, -1.7)
  tab.click("Start over")
  wait(200ms)
  expect gauges(tab)[2..] == ["18 of 18", "18 of 18"] and is_middle_white(tab)
}

test "all the covers or motors can be changed at once" {
  tab = open_page()
  use_tool(tab, "Cover", ["A1"])
  tab.click("Cover all")
  use_tool(tab, "Motor", ["A1"])
  tab.click("All off")
  expect gauges(tab)[2..] == ["0 of 18", "0 of 18"]
  tab.click("All on")
  tab.click("Cover")
  tab.click("Uncover all")
  expect gauges(tab)[2..] == ["18 of 18", "18 of 18"]
}

test "an experiment moves mounts whose motors are off" {
  set_time_limit(120s)
  tab = open_page()
  switch_motors_off(tab)
  tab.click("Shake the frame")
  wait(12s)
  expect status(tab) == "18 segments are out of line, and their motors are off."
  try_experiment(tab, "Two mirrors")
  wait(12s)
  expect gauges(tab)[0] == "100%" and gauges(tab)[2..] == ["2 of 18", "18 of 18"]
}

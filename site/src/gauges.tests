import test_tabs { wait }
import ./helpers {
  gauges, nudge, open_page, segment, sky_at, status, switch_motors_off, try_experiment, use_tool,
}

with test_tabs

test "the gauges count beams and motors apart" {
  tab = open_page()
  expect gauges(tab) == ["100%", "0 nm", "18 of 18", "18 of 18"]
  use_tool(tab, "Cover", ["A1", "B2", "C3"])
  use_tool(tab, "Motor", ["A1", "C5"])
  expect gauges(tab) == ["100%", "0 nm", "15 of 18", "16 of 18"]
  expect status(tab) == "The light is arriving in step."
}

test "with every segment covered, the sky is dark and the page says why" {
  tab = open_page()
  use_tool(tab, "Cover", Place.all.map(place => place.label))
  expect gauges(tab) == ["–", "0 nm", "0 of 18", "18 of 18"]
  expect status(tab) == "Every segment is covered, so no starlight gets through."
  expect sky_at(tab, 0.0, 0.0) == sky_at(tab, 8.0, -8.0) and sky_at(tab, 0.0, 0.0).r < 10
}

test "the sentence follows a flick" {
  set_time_limit(120s)
  tab = open_page()
  use_tool(tab, "Motor", ["C2"])
  use_tool(tab, "Flick", ["C2"])
  expect status(tab) == "Each swinging segment throws its own copy of the star."
  wait(6s)
  expect status(tab) == "One segment is out of line, and its motor is off."
  use_tool(tab, "Motor", ["C2"])
  expect status(tab) == "The motors are comparing edges, and closing the steps."
  wait(8s)
  expect status(tab) == "The light is arriving in step."
}

// These figures were worked out apart from the page, from the experiment's eighteen pistons. The
// largest step is from A1, which is a wave low, to C1, which is eight ninths of one high.
test "the gauges measure a mirror that's out of step" {
  set_time_limit(120s)
  tab = open_page()
  try_experiment(tab, "Out of step")
  wait(20s)
  expect gauges(tab) == ["6%", "1,889 nm", "18 of 18", "0 of 18"]
}

test "a step of just 200 nm reads as that, and a Sharpness of 89.6% doesn't read as 90%" {
  set_time_limit(120s)
  tab = open_page()
  switch_motors_off(tab)
  for button in ["Tune", "Fine"] { tab.click(button) }
  nudge(tab, "Raise", times: 4)
  expect gauges(tab)[..2] == ["93%", "200 nm"]
  nudge(tab, "Lower", times: 2)
  expect gauges(tab)[..2] == ["98%", "100 nm"]
  for (label, way) in [("A2", "Raise"), ("A3", "Raise"), ("B4", "Lower"), ("C4", "Lower")] {
    tab.click(segment(label))
    nudge(tab, way, times: 2)
  }

  expect gauges(tab)[..2] == ["89%", "100 nm"]
}

test "with every motor off, the page never says that the motors are closing the steps" {
  set_time_limit(120s)
  tab = open_page()
  switch_motors_off(tab)
  tab.click("Breeze")
  var sentences = Set<Text>()
  for _ in 0..20 {
    wait(500ms)
    sentences.add(status(tab))
  }

  expect not sentences.has("The motors are comparing edges, and closing the steps.")
  expect sentences.has("The segments are trembling, and every motor is off.")
}

test "a cover hides a raised segment from Sharpness, but not from Largest step" {
  tab = open_page()
  switch_motors_off(tab)
  tab.click("Tune")
  nudge(tab, "Raise")
  expect gauges(tab)[..2] == ["79%", "500 nm"]
  expect status(tab) == "One segment is out of line, and its motor is off."
  use_tool(tab, "Cover", ["A1"])
  expect gauges(tab)[..2] == ["100%", "500 nm"] and status(tab) == "The light is arriving in step."

  tab.click("Cover all")
  wait(200ms)
  expect gauges(tab)[..3] == ["–", "500 nm", "0 of 18"]
  tab.click("Undo")
  wait(200ms)
  expect gauges(tab)[..3] == ["100%", "500 nm", "17 of 18"]
  expect tab.name_of(segment("A1")) == "Segment A1, covered, motor off"
}

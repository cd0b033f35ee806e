import test_tabs { BrowserTab, css, open_tab, wait }
import ./helpers {
  chosen, edges, expect_dipper_intact, expect_no_sway, expect_not_pressed, expect_pressed, gauges,
  nudge, open_dipper, open_page, point_at_mirror, segment, switch_motors_off, tilt, try_experiment,
  use_tool,
}

with test_tabs

// This waits for the gauges to catch up.
fn undo(tab: BrowserTab) {
  tab.click("Undo")
  wait(200ms)
}

test "choices aren't actions, and Undo leaves them as they are" {
  tab = open_tab("/")
  tab.set_frame_rate(10)
  expect tab.is_disabled("Undo")
  for button in ["Gale", "Tune", segment("B1"), "Fine", "Close-up"] { tab.click(button) }
  expect tab.is_disabled("Undo")
  for key in ["u", "ctrl+z"] {
    tab.press(key)
    expect_pressed(tab, ["Gale", "Tune", "Fine", "Close-up"])
    expect chosen(tab) == "B1"
  }

  use_tool(tab, "Cover", ["A1"])
  expect gauges(tab)[2] == "17 of 18"
  undo(tab)
  expect gauges(tab)[2] == "18 of 18" and tab.is_disabled("Undo")
  expect_pressed(tab, ["Gale", "Cover", "Close-up"])

  // The keys still work once the button that has the focus is disabled.
  tab.press("s")
  expect not tab.is_disabled("Undo")
  tab.reload()
  expect tab.is_disabled("Undo")
}

test "the button, U and Ctrl+Z each go one action further back" {
  tab = open_page()
  switch_motors_off(tab)
  tab.click("Tune")
  nudge(tab, "Raise", times: 2)
  nudge(tab, "Down")
  expect gauges(tab)[..2] == ["95%", "1,250 nm"]
  tab.click(segment("B1"))
  tab.click("Fine")
  undo(tab)
  expect gauges(tab)[..2] == ["98%", "1,000 nm"]
  for (key, sharpness, step) in [("u", "79%", "500 nm"), ("ctrl+z", "100%", "0 nm")] {
    tab.press(key)
    wait(200ms)
    expect gauges(tab) == [sharpness, step, "18 of 18", "0 of 18"]
  }

  undo(tab)
  expect gauges(tab)[3] == "18 of 18" and chosen(tab) == "B1"
  expect_pressed(tab, ["Tune", "Fine"])
  expect_not_pressed(tab, ["Close-up"])
}

test "a key that's held down undoes only one action" {
  key = each("u", "enter")
  tab = open_page()
  use_tool(tab, "Cover", ["A1", "A2", "A3"])
  tab.focus("Undo")
  tab.key_down(key)
  tab.key_repeat(key)
  tab.key_up(key)
  expect gauges(tab)[2] == "16 of 18"
}

test "a nudge that does nothing isn't an action, and only the last hundred are kept" {
  set_time_limit(240s)
  tab = open_page()
  switch_motors_off(tab)
  tab.click("Tune")
  nudge(tab, "Down", times: 16)
  undo(tab)
  expect tilt(tab) == ["0 sideways", "7,000 down"]

  tab.click("Start over")
  switch_motors_off(tab)
  for button in ["Tune", "Fine"] { tab.click(button) }
  nudge(tab, "Raise", times: 101)
  expect edges(tab)[0] == "Hub +5,050"
  for _ in 0..100 { tab.click("Undo") }
  expect edges(tab)[0] == "Hub +50" and tab.is_disabled("Undo")
  tab.press("u")
  expect edges(tab)[0] == "Hub +50"
}

test "changing all the covers or motors is one action, or none if they're that way already" {
  tab = open_page()
  use_tool(tab, "Motor", ["B2"])
  for button in ["All off", "All off", "All on", "All on", "Cover"] { tab.click(button) }
  for button in ["Uncover all", "Cover all", "Cover all"] { tab.click(button) }
  for motors in ["18 of 18", "0 of 18", "17 of 18", "18 of 18"] {
    undo(tab)
    expect gauges(tab)[2..] == ["18 of 18", motors]
  }
}

type Slip = shake | ring_drag | flick | uncover_all | all_on | experiment | start_over

fn make_slip(tab: BrowserTab, slip: Slip) {
  match slip {
    :shake => tab.click("Shake the frame")
    :ring_drag => {
      point_at_mirror(tab, 2.76, 0.0)
      tab.pointer_down()
      for x in [2.0, 1.0, 0.0, -1.0, 1.0] {
        point_at_mirror(tab, x, 0.0)
        wait(200ms)
      }

      tab.pointer_up()
    }
    :flick => use_tool(tab, "Flick", ["B6"])
    :uncover_all => for button in ["Cover", "Uncover all"] { tab.click(button) }
    :all_on => for button in ["Motor", "All on"] { tab.click(button) }
    :experiment => try_experiment(tab, "Eighteen stars")
    :start_over => tab.click("Start over")
  }
}

test "one Undo brings back the Big Dipper at once, whatever lost it, and it stays" {
  set_time_limit(480s)
  tab = open_dipper()
  spots = tab.bounding_boxes(css(".marker"))
  for slip in Slip.all {
    make_slip(tab, slip)
    wait(10s)
    expect gauges(tab)[2] != "7 of 18" or tab.bounding_boxes(css(".marker")) != spots
    tab.click("Undo")
    for pause in [100ms, 10s] {
      wait(pause)
      expect_dipper_intact(tab)
    }
  }

  // Each slip was just one action, so the next one back is the Big Dipper itself.
  undo(tab)
  expect gauges(tab) == ["100%", "0 nm", "18 of 18", "18 of 18"]
}

test "Undo stills a shaken frame, and motors that are on then work as usual" {
  tab = open_page()
  for button in ["Tune", "Raise", "Shake the frame"] { tab.click(button) }
  wait(100ms)
  tab.click("Undo")
  expect edges(tab)[0] == "Hub +500"
  expect_no_sway(tab)
  wait(2s)
  expect gauges(tab)[0] == "100%"
}

test "Undo leaves the view and the wind that an experiment or a challenge chose" {
  tab = open_page()
  try_experiment(tab, "Two mirrors")
  undo(tab)
  expect_pressed(tab, ["Close-up"])
  for button in ["Gale", "First light with 3 segments", "Undo"] { tab.click(button) }
  expect_pressed(tab, ["Still", "Tune"])
  expect tab.count(css(".progress")) == 0 and gauges(tab)[2..] == ["18 of 18", "18 of 18"]
}

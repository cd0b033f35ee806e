import test_tabs { role, wait }
import ./helpers { gauges, is_middle_white, open_page }

with test_tabs

test "each toggle's key presses its button, once however long it's held" {
  tab = open_page()
  keys = [
    ("c", "Cover"), ("m", "Motor"), ("t", "Tune"), ("f", "Flick"), ("n", "Names"),
    ("z", "Close-up"), ("l", "Slow"),
  ]
  for (key, button) in keys {
    expect tab.attribute(button, "aria-pressed") == "false"
    tab.key_down(key)
    tab.key_repeat(key)
    tab.key_up(key)
    expect tab.attribute(button, "aria-pressed") == "true"
  }

  // None of them has touched the mirror.
  wait(1s)
  expect gauges(tab) == ["100%", "0 nm", "18 of 18", "18 of 18"]
}

test "S shakes, and R starts over" {
  tab = open_page()
  tab.press("s")
  wait(1s)
  expect not is_middle_white(tab)
  tab.press("r")
  wait(200ms)
  expect gauges(tab)[..2] == ["100%", "0 nm"]
}

test "the explanation opens and closes, and keys don't reach the mirror behind it" {
  tab = open_page()
  tab.click("How it works")
  expect tab.has_text(role(:dialog), "Shake the frame")
  tab.press("s")
  tab.press("escape")
  wait(1s)
  expect tab.count(role(:dialog)) == 0 and is_middle_white(tab)
  tab.click("How it works")
  tab.click("Back to the mirror")
  expect tab.count(role(:dialog)) == 0
}

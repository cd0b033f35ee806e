import test_tabs { role, wait }
import ./helpers {
  chosen, edges, expect_not_pressed, expect_pressed, gauges, is_middle_white, open_page, segment,
  switch_motors_off, tilt,
}

with test_tabs

test "each toggle's key presses its button, once however long it's held" {
  tab = open_page()
  keys = [
    ("c", "Cover"), ("m", "Motor"), ("t", "Tune"), ("f", "Flick"), ("n", "Names"),
    ("z", "Close-up"), ("l", "Slow"),
  ]
  for (key, button) in keys {
    expect_not_pressed(tab, [button])
    tab.key_down(key)
    tab.key_repeat(key)
    tab.key_up(key)
    expect_pressed(tab, [button])
  }

  // None of them has touched the mirror.
  wait(1s)
  expect gauges(tab) == ["100%", "0 nm", "18 of 18", "18 of 18"]
}

test "S shakes, and R starts over" {
  tab = open_page()
  tab.press("s")
  wait(1s)
  expect not is_middle_white(tab)
  tab.press("r")
  wait(200ms)
  expect gauges(tab)[..2] == ["100%", "0 nm"]
}

test "the explanation opens and closes, and keys don't reach the mirror behind it" {
  tab = open_page()
  tab.click("How it works")
  expect tab.has_text(role(:dialog), "Shake the frame")
  for topic in ["Tune.", "First light.", "Undo.", "Tune: Raise"] {
    expect tab.has_text(role(:dialog), topic)
  }

  for rule in ["Switching it off again doesn’t reopen it.", "even if a motor has been on since"] {
    expect tab.has_text(role(:dialog), rule)
  }

  tab.press("s")
  tab.press("escape")
  wait(1s)
  expect tab.count(role(:dialog)) == 0 and is_middle_white(tab)
  tab.click("How it works")
  tab.click("Back to the mirror")
  expect tab.count(role(:dialog)) == 0
}

test "keys nudge the chosen segment with Tune alone, and go on while they're held" {
  tab = open_page()
  switch_motors_off(tab)
  for key in ["left", "pageup", "x", "t"] { tab.press(key) }
  expect tilt(tab) == ["0 sideways", "0 up or down"] and edges(tab)[0] == "Hub 0"

  tab.press_in(segment("A4"), "enter")
  for key in ["pageup", "x", "pagedown"] { tab.press(key) }
  expect chosen(tab) == "A4" and edges(tab)[0] == "Hub +450"
  for key in ["left", "up", "x", "down"] { tab.press(key) }
  tab.key_down("right")
  tab.key_repeat("right")
  tab.key_up("right")
  expect tilt(tab) == ["950 right", "450 down"]

  // The buttons take Enter. With Shift, an arrow drags, and doesn't nudge too.
  tab.press_in("Up", "enter")
  tab.press_in(segment("A4"), "shift+left")
  expect tilt(tab) == ["950 right", "50 up"]
}

test "no key but U and Ctrl+Z undoes anything, and those don't while the explanation is open" {
  tab = open_page()
  tab.click("Cover")
  tab.click(segment("B4"))

  // R and S are left out, so that the cover stays the last action.
  for letter in "abcdefghijklmnopqtvwxyz".chars { tab.press("{letter}") }
  for key in ["ctrl+shift+z", "ctrl+y", "alt+z", "alt+u", "backspace", "escape"] { tab.press(key) }
  tab.click("How it works")
  for key in ["u", "ctrl+z", "escape"] { tab.press(key) }
  expect gauges(tab)[2] == "17 of 18"
  tab.press("u")
  expect gauges(tab)[2] == "18 of 18"
}

import test_tabs { BrowserTab, TestColor, css, wait }
import ./helpers {
  chosen, dipper_spots, drag_by_keys, expect_dipper_intact, expect_no_sway, expect_pressed,
  experiment, gauges, has_spot_at, is_middle_white, marker_at, mirror_at, moves, open_dipper,
  open_on_device, open_page, phones, point_at_mirror, put_finger, segment, slide_finger,
  start_challenge, status, sway, switch_motors_off, tap_mirror, tilt, to_stack, touch_and_slide,
  try_experiment, use_tool,
}
import ./layout { corners }

with test_tabs

test "a dragged segment's spot follows the hand, and goes home when it's let go" {
  set_time_limit(120s)
  tab = open_page()
  point_at_mirror(tab, 0.0, -2.0)
  tab.pointer_down()
  point_at_mirror(tab, 1.0, -1.0)
  wait(1s)
  expect has_spot_at(tab, 4.5, 4.5)
  tab.pointer_up()
  wait(15s)
  expect not has_spot_at(tab, 4.5, 4.5) and is_middle_white(tab)
}

test "with its motor off, a spot that's held for a while stays where it's left" {
  set_time_limit(120s)
  tab = open_page()
  use_tool(tab, "Motor", ["B1"])
  point_at_mirror(tab, 0.0, -2.0)
  tab.pointer_down()
  point_at_mirror(tab, -1.0, -2.0)
  wait(3s)
  tab.pointer_up()
  wait(5s)
  expect has_spot_at(tab, -4.5, 0.0)

  // The drag wasn't also a tap, which would have switched the motor back on.
  expect tab.name_of(segment("B1")) == "Segment B1, motor off"
}

test "two fingers hold two segments, and an interrupted touch lets both go" {
  set_time_limit(120s)
  tab = open_page()
  put_finger(tab, 1, 0.0, -1.0)
  put_finger(tab, 2, 0.0, 1.0)
  slide_finger(tab, 1, 1.0, -1.0)
  slide_finger(tab, 2, -1.0, 1.0)
  wait(1s)
  expect has_spot_at(tab, 4.5, 0.0) and has_spot_at(tab, -4.5, 0.0)
  tab.cancel_touch()
  wait(8s)
  expect not has_spot_at(tab, 4.5, 0.0) and not has_spot_at(tab, -4.5, 0.0)
}

test "a second finger on a held segment doesn't take it from the first" {
  tab = open_page()
  put_finger(tab, 1, 0.0, -1.0)
  slide_finger(tab, 1, 1.0, -1.0)
  put_finger(tab, 2, 0.0, -1.0)
  slide_finger(tab, 2, -1.0, -1.0)
  tab.finger_up(finger: 2)
  wait(4s)
  expect has_spot_at(tab, 4.5, 0.0) and not has_spot_at(tab, -4.5, 0.0)
}

test "a finger's tap counts once, even if it slips a little, and an interrupted one doesn't" {
  tab = open_page()
  tab.click("Cover")
  tab.tap(segment("A4"))
  expect tab.name_of(segment("A4")) == "Segment A4, covered"
  put_finger(tab, 1, 0.0, 1.0)
  tab.cancel_touch()
  expect tab.name_of(segment("A4")) == "Segment A4, covered"
  put_finger(tab, 1, 0.0, 1.0)
  slide_finger(tab, 1, 0.1, 1.0)
  tab.finger_up()
  expect tab.name_of(segment("A4")) == "Segment A4"
}

// Each press begins just inside A4, and most slide out of it.
test "with any tool or window, a press is a tap as far as 10 px or 0.14 of a hexagon, and no further" {
  set_time_limit(300s)
  (width, height) = each(phones + [(1920, 1080)])
  tab = open_page()
  tab.resize(width, height)
  for (key, way, name) in [
    ("f", Vector { y: 1.0 }, "Segment A4"),
    ("c", Vector { x: 0.6, y: 0.8 }, "Segment A4, covered"),
    ("m", Vector { x: -0.8, y: 0.6 }, "Segment A4, motor off"),
    ("t", Vector { x: -1.0 }, "Segment A4, chosen"),
  ] {
    tab.press(key)
    slack = max(10.0, 0.139 * tab.bounding_box(css(".mirror")).width / 5.8)
    for is_tap in [true, false] {
      start = Vector { y: 1.42 }
      touch_and_slide(tab, start, way * if is_tap { slack } else { slack + 0.3 })

      // Coming back doesn't make a drag into a tap.
      if not is_tap { slide_finger(tab, 1, start.x, start.y) }
      wait(200ms)
      expect status(tab).starts_with("Let go soon") == not is_tap
      tab.finger_up()
      wait(200ms)
      if is_tap {
        expect tab.name_of(segment("A4")) == name and is_disturbed(tab) == (key == "f")
      } else {
        expect gauges(tab)[2..] == ["18 of 18", "18 of 18"]
      }

      tab.press("r")
    }
  }
}

test "on a phone, a tap on the frame may slide as far, and the frame is no wider for that" {
  tab = open_page()
  tab.resize(320, 640)
  tap_mirror(tab, 2.09, 2.09)
  touch_and_slide(tab, Vector {}, Vector { y: -10.0 })
  expect not is_disturbed(tab)
  tab.finger_up()
  expect is_disturbed(tab)
}

fn slide_right(tab: BrowserTab, place: Place, pixels: F64) {
  touch_and_slide(tab, place.center(), Vector { x: pixels })
  wait(1s)
  tab.finger_up()
}

test "in a challenge on a phone, a tap that slides 9 px is no move, and a slide of 14 px is one" {
  set_time_limit(120s)
  (width, height) = each(phones)
  tab = open_on_device(true)
  tab.resize(width, height)
  start_challenge(tab, 3)
  wait(12s)
  three = to_stack(tab)
  in_line = Place.all.filter(place => place != :a1 and not three.has(place.label))
  slide_right(tab, in_line[0], 9.0)
  expect chosen(tab) == in_line[0].label and tilt(tab) == ["0 sideways", "0 up or down"]
  expect moves(tab) == "0 moves"
  tab.click("Cover")
  slide_right(tab, in_line[0], 9.0)
  expect tab.name_of(segment(in_line[0].label)).contains("covered") and gauges(tab)[2] == "17 of 18"
  tab.click("Tune")
  slide_right(tab, in_line[1], 14.0)
  expect moves(tab) == "1 move" and tilt(tab)[0].ends_with("right")
}

test "dragging the frame shakes the whole mirror" {
  tab = open_page()
  point_at_mirror(tab, 2.76, 0.0)
  tab.pointer_down()
  point_at_mirror(tab, 1.5, 0.0)
  tab.pointer_up()
  wait(1s)
  expect not is_middle_white(tab)
}

test "a tap on the hub shakes the mirror, and one outside the frame doesn't" {
  tab = open_page()
  tap_mirror(tab, 2.6, 2.6)
  wait(1s)
  expect is_middle_white(tab)
  tap_mirror(tab, 0.0, 0.0)
  wait(1s)
  expect not is_middle_white(tab)
}

test "a parked spot is dragged on from where it is" {
  set_time_limit(120s)
  tab = open_page()
  try_experiment(tab, "The Big Dipper")
  wait(7s)
  point_at_mirror(tab, 1.732, 1.0)
  tab.pointer_down()
  point_at_mirror(tab, 0.732, 1.7)
  wait(1s)
  expect has_spot_at(tab, 5.7 - 4.5, 1.5 + 3.15) and not has_spot_at(tab, 5.7, 1.5)
}

test "leaving the window lets go of a held segment" {
  tab = open_page()
  point_at_mirror(tab, 0.0, -2.0)
  tab.pointer_down()
  point_at_mirror(tab, 1.0, -1.0)
  wait(300ms)
  expect status(tab) == "Let go soon and it springs back. Hold on, and its mount slips."
  tab.hide()
  tab.show()
  wait(300ms)
  expect status(tab) == "Each swinging segment throws its own copy of the star."
}

test "a shaken frame sways, and settles where it was" {
  tab = open_page()
  at_rest = tab.bounding_box(css(".mirror canvas"))
  tab.click("Shake the frame")
  wait(200ms)
  expect tab.bounding_box(css(".mirror canvas")) != at_rest
  wait(3s)
  expect tab.bounding_box(css(".mirror canvas")) == at_rest
}

// B1 is parked leaning outward, so its top edge is drawn beyond its well.
test "a tap on the rim of a leaning hexagon covers it, and shakes nothing" {
  set_time_limit(120s)
  tab = open_page()
  try_experiment(tab, "Eighteen stars")
  wait(7s)
  tab.click("Cover")
  expect mirror_at(tab, 0.0, -2.56).r > 150
  tap_mirror(tab, 0.0, -2.56)
  wait(300ms)
  expect tab.name_of(segment("B1")) == "Segment B1, covered, motor off"
  expect status(tab) == "18 segments are out of line, and their motors are off."
}

fn shows_cover(tab: BrowserTab, point: Vector) -> Bool {
  colors = [TestColor { r: 37, g: 44, b: 66, a: 255 }, TestColor { r: 27, g: 33, b: 52, a: 255 }]
  colors.has(mirror_at(tab, point.x, point.y))
}

// The points just beyond each of a well's edges at which the picture shows a cover. A well's thin
// rim can blend to the same color, so the cover has to show a little farther in too.
fn points_on_cover(tab: BrowserTab, place: Place) -> List<Vector> {
  beyond = corners.map(corner => corner.rotated(0.25) * 0.91)
  on_cover = beyond.filter(way => {
    shows_cover(tab, place.center() + way) and shows_cover(tab, place.center() + way * 0.97)
  })

  on_cover.map(way => place.center() + way)
}

// Only one segment is covered at a time, so the picture itself says which points are on it.
test "a tap works the hexagon that's drawn under it, however that leans or the frame sways" {
  set_time_limit(240s)
  is_shaken = each(false, true)
  tab = open_page()
  try_experiment(tab, "Eighteen stars")
  wait(3s)
  tab.click("Cover")
  var taps = 0
  for place in Place.all {
    tab.press_in(segment(place.label), "enter")
    if is_shaken { tab.press("s") }
    wait(100ms)
    offset = sway(tab)
    for point in points_on_cover(tab, place) {
      tap_mirror(tab, point.x + offset.x, point.y + offset.y)
      expect tab.name_of(segment(place.label)) == "Segment {place.label}, motor off"
      tab.press_in(segment(place.label), "enter")
      taps += 1
    }

    tab.click("Uncover all")
  }

  expect taps >= 12
}

test "starting over in the middle of a drag doesn't bring back the old spot" {
  set_time_limit(120s)
  tab = open_page()
  try_experiment(tab, "The Big Dipper")
  wait(7s)
  point_at_mirror(tab, 1.732, 1.0)
  tab.pointer_down()
  point_at_mirror(tab, 1.532, 1.0)
  tab.press("r")
  point_at_mirror(tab, 1.522, 1.0)
  wait(1s)
  tab.pointer_up()
  wait(300ms)
  expect gauges(tab) == ["100%", "0 nm", "18 of 18", "18 of 18"]
}

test "an experiment that's begun in the middle of a drag is set up whole" {
  set_time_limit(120s)
  tab = open_page()
  put_finger(tab, 1, 1.732, 1.0)
  slide_finger(tab, 1, 0.732, 1.0)
  tab.press_in(experiment("The Big Dipper"), "enter")
  wait(3s)
  tab.finger_up()
  wait(5s)
  expect has_spot_at(tab, 5.7, 1.5)
}

test "the keyboard can move one of the Big Dipper's spots, and park it" {
  set_time_limit(120s)
  tab = open_page()
  try_experiment(tab, "The Big Dipper")
  wait(7s)
  drag_by_keys(tab, "B3", "down", 10)
  wait(3s)
  tab.key_up("shift")
  wait(3s)
  expect has_spot_at(tab, 5.7, 4.0) and not has_spot_at(tab, 5.7, 1.5)
  expect status(tab) == "7 segments are out of line, and their motors are off."
}

test "the keyboard drags any segment each way, for as long as Shift is down" {
  set_time_limit(240s)
  ways = [("right", 3.0, 0.0), ("down", 0.0, 3.0), ("left", -3.0, 0.0), ("up", 0.0, -3.0)]
  held = "Let go soon and it springs back. Hold on, and its mount slips."
  tab = open_page()
  for i, place in Place.all {
    (key, x, y) = ways[i % ways.size]
    drag_by_keys(tab, place.label, key, 12)
    wait(400ms)
    expect has_spot_at(tab, x, y) and not has_spot_at(tab, -x, -y) and status(tab) == held
    tab.key_up("shift")
    wait(200ms)
    expect status(tab) != held
    tab.press("r")
  }
}

test "the keyboard needs Shift, lets go when the focus leaves, and shares the mirror with a finger" {
  set_time_limit(120s)
  tab = open_page()
  tab.press_in(segment("A1"), "right")
  wait(200ms)
  expect status(tab) == "The light is arriving in step."

  put_finger(tab, 1, 0.0, -1.0)
  slide_finger(tab, 1, 1.0, -1.0)
  drag_by_keys(tab, "A1", "left", 12)
  tab.key_up("shift")

  // It doesn't wind up beyond the stop, so the way back begins at once.
  drag_by_keys(tab, "A4", "down", 34)
  for _ in 0..10 { tab.press("up") }
  wait(500ms)
  expect has_spot_at(tab, 4.5, 0.0) and has_spot_at(tab, 0.0, 5.0)
  tab.finger_up()
  tab.press("tab")
  wait(200ms)
  expect status(tab) == "Each swinging segment throws its own copy of the star."
}

test "with Cover or Motor, a tap that misses the hexagons leaves the Big Dipper alone" {
  set_time_limit(120s)
  tab = open_dipper()
  for (tool, x, y) in [("Cover", 0.0, -2.58), ("Motor", 0.0, 0.0), ("Motor", 2.76, 0.0)] {
    tab.click(tool)
    tap_mirror(tab, x, y)
    expect_no_sway(tab)
    expect_dipper_intact(tab)
  }

  wait(12s)
  expect_dipper_intact(tab)
}

test "with Motor, a drag from off the hexagons does nothing, even after a change to Flick" {
  set_time_limit(120s)
  tab = open_dipper()
  tab.click("Motor")
  point_at_mirror(tab, 2.45, 0.0)
  tab.pointer_down()
  point_at_mirror(tab, 2.45, 1.0)
  tab.pointer_up()
  expect_no_sway(tab)

  point_at_mirror(tab, 0.0, 0.0)
  tab.pointer_down()
  tab.press("f")
  expect_pressed(tab, ["Flick"])
  point_at_mirror(tab, 1.0, 0.0)
  tab.pointer_up()
  expect_no_sway(tab)
  expect_dipper_intact(tab)
}

test "changing to Cover lets go of the frame with no shake, and Flick can then shake it" {
  set_time_limit(120s)
  tab = open_dipper()
  point_at_mirror(tab, 0.0, 0.0)
  tab.pointer_down()
  tab.press("c")
  tab.pointer_up()
  expect_no_sway(tab)
  expect_dipper_intact(tab)

  tab.click("Flick")
  tap_mirror(tab, 0.0, 0.0)
  wait(200ms)
  expect sway(tab) != Vector {}
  wait(1s)
  expect dipper_spots.all(((label, x, y)) => marker_at(tab, label) != (x, y))
}

test "the S key and the Shake button shake with every tool" {
  set_time_limit(120s)
  tab = open_page()
  for tool in Tool.all {
    for is_by_key in [true, false] {
      tab.click("Start over")
      use_tool(tab, tool.label, [])
      expect status(tab) == "The light is arriving in step."
      if is_by_key { tab.press("s") } else { tab.click("Shake the frame") }
      wait(500ms)
      expect status(tab) == "Each swinging segment throws its own copy of the star."
    }
  }
}

// Whether anything has been knocked or swayed since a fresh start.
fn is_disturbed(tab: BrowserTab) -> Bool {
  wait(200ms)
  sway(tab) != Vector {} or gauges(tab)[1] != "0 nm"
}

test "with Cover or Motor, no tap knocks anything, wherever on the picture it lands" {
  set_time_limit(480s)
  tab = open_page()
  tab.click(each("Cover", "Motor"))
  for row in -7..=7 {
    for column in -7..=7 { tap_mirror(tab, F64(column) * 0.39, F64(row) * 0.39) }
    expect not is_disturbed(tab)
  }
}

table key_for(tool: Tool) -> Str {
  :flick => "f"
  :cover => "c"
  :motor => "m"
  :tune  => "t"
}

test "the frame answers a press only if the tool is Flick from its start to its end" {
  set_time_limit(300s)
  is_drag = each(false, true)
  off_hexagons = [(0.0, 0.0), (0.0, -2.58), (2.45, 0.0), (-2.76, 0.0), (1.1, 2.3)]
  tab = open_page()
  var presses = 0

  // Flick comes last, since that leaves the mirror disturbed.
  tools = Tool.all.reversed()
  for first in tools {
    for second in tools {
      for third in tools {
        (x, y) = off_hexagons[presses % off_hexagons.size]
        tab.press(key_for(first))
        point_at_mirror(tab, x, y)
        tab.pointer_down()
        tab.press(key_for(second))
        tab.press(key_for(third))
        if is_drag { point_at_mirror(tab, 0.0, 1.0) }
        tab.pointer_up()
        expect is_disturbed(tab) == [first, second, third].all(tool => tool == :flick)
        expect gauges(tab)[2..] == ["18 of 18", "18 of 18"]
        presses += 1
      }
    }
  }
}

test "changing to Cover takes every finger off the frame, and leaves one on its hexagon" {
  set_time_limit(120s)
  tab = open_page()
  put_finger(tab, 1, 0.0, 0.0)
  put_finger(tab, 2, 0.0, -1.0)
  put_finger(tab, 3, 2.76, 0.0)
  tab.press("c")
  slide_finger(tab, 1, -1.0, 0.0)
  slide_finger(tab, 2, 1.0, -1.0)
  tab.finger_up(finger: 1)
  tab.finger_up(finger: 3)
  expect_no_sway(tab)
  expect has_spot_at(tab, 4.5, 0.0)
}

test "Undo in the middle of a drag lets go, and that finger then changes nothing" {
  set_time_limit(120s)
  tab = open_page()
  switch_motors_off(tab)
  tab.click("Flick")
  put_finger(tab, 1, 0.0, -1.0)
  for y in [-0.5, 0.0] { slide_finger(tab, 1, 0.0, y) }
  wait(6s)
  expect has_spot_at(tab, 0.0, 4.5)
  tab.press("u")
  wait(200ms)
  expect gauges(tab) == ["100%", "0 nm", "18 of 18", "0 of 18"]

  slide_finger(tab, 1, 1.0, 0.5)
  wait(1s)
  tab.finger_up()
  wait(1s)
  expect gauges(tab) == ["100%", "0 nm", "18 of 18", "0 of 18"]
  tab.press("u")
  expect gauges(tab)[3] == "18 of 18"
}

test "each drag is one action, by a finger or by keys, even while another is under way" {
  set_time_limit(120s)
  tab = open_page()
  switch_motors_off(tab)
  tab.click("Tune")
  put_finger(tab, 1, 0.0, -1.0)
  for x in [0.5, 1.0] { slide_finger(tab, 1, x, -1.0) }
  wait(1s)
  half_slipped = tilt(tab)
  put_finger(tab, 2, 0.0, 1.0)
  for x in [-0.5, -1.0] { slide_finger(tab, 2, x, 1.0) }
  wait(1s)
  drag_by_keys(tab, "B3", "down", 10)
  wait(1s)
  tab.key_up("shift")

  in_line: List<Text> = ["0 sideways", "0 up or down"]
  for label in ["B3", "A4"] {
    tab.press_in(segment(label), "enter")
    expect tilt(tab) != in_line
    tab.press("u")
    wait(500ms)
    expect tilt(tab) == in_line
  }

  // A1 was being held when A4's drag began, and has been let go where its mount was then.
  tab.press_in(segment("A1"), "enter")
  expect tilt(tab) == half_slipped and half_slipped != in_line
  tab.press("u")
  wait(200ms)
  expect gauges(tab) == ["100%", "0 nm", "18 of 18", "0 of 18"]
}

test "a tap on the frame is one action, and with none left, U doesn't even end a press" {
  tab = open_page()
  tap_mirror(tab, 0.0, 0.0)
  tab.press("u")
  expect not is_disturbed(tab) and not tab.is_disabled("Undo")
  tab.press("u")
  expect tab.is_disabled("Undo")

  tab.click("Cover")
  put_finger(tab, 1, 0.0, 1.0)
  tab.press("u")
  tab.finger_up()
  expect tab.name_of(segment("A4")) == "Segment A4, covered"
}

// What fits where, in windows of different sizes.
import test_tabs { BoundingBox, BrowserTab, css, wait }
import ./helpers {
  advice, edges, expect_no_sway, expect_pressed, gauges, has_spot_at, open_on_device, open_page,
  phones, point_at_mirror, segment, start_challenge, switch_motors_off, to_stack, try_experiment,
  use_tool,
}
import ./layout { Place }
import ./player { Player }

with test_tabs

// README.md promises that the page fits these.
const usual_windows = phones + [(1366, 800)]

fn expect_in_window(boxes: [BoundingBox], width: Int, height: Int) {
  for box in boxes {
    expect box.x >= 0.0 and box.x + box.width <= F64(width)
    expect box.y >= 0.0 and box.y + box.height <= F64(height)
  }
}

fn scroll_to_top(tab: BrowserTab) { tab.scroll_by(css("html"), 0, -9999) }

// ---- The two views, and the buttons under the star

const star_toggles: List<Text> = ["Names", "Close-up", "Slow"]
const star_buttons = star_toggles + ["Undo"]

test "both views fit in the window at once, from a small phone to a large screen" {
  tab = open_page()
  for (width, height) in [
    (320, 640), (390, 740), (844, 390), (768, 1024), (1024, 700), (1920, 1080),
  ] {
    tab.resize(width, height)
    expect not tab.overflows_horizontally(css("html"))
    (mirror, sky) = (tab.bounding_box(css(".mirror")), tab.bounding_box(css(".sky")))
    expect not mirror.overlaps(sky)
    expect max(mirror.y + mirror.height, sky.y + sky.height) - min(mirror.y, sky.y) <= F64(height)
    expect mirror.width.is_near(mirror.height, 1.0) and mirror.width > 250.0
  }
}

test "the star, its buttons and the mirror fit on one screen, with the buttons just under the star" {
  set_time_limit(120s)
  tab = open_on_device(each(false, true))
  for (width, height) in usual_windows {
    tab.resize(width, height)
    expect not tab.overflows_horizontally(css("html"))
    parts = css(".sky canvas, .sky-options button, .mirror")
    expect_in_window(tab.bounding_boxes(parts), width, height)

    picture = tab.bounding_box(css(".sky canvas"))
    for button in star_buttons {
      box = tab.bounding_box(button)
      expect 0.0 <= box.y - (picture.y + picture.height) <= 16.0
      expect box.x >= picture.x and box.x + box.width <= picture.x + picture.width
    }
  }
}

fn expect_buttons_clear_of_star(tab: BrowserTab) {
  picture = tab.bounding_box(css(".sky canvas"))
  for button in star_buttons { expect not tab.bounding_box(button).overlaps(picture) }
}

test "a spot that's parked as low as it goes is clear of the star's buttons, which still work" {
  set_time_limit(120s)
  (width, height) = each(usual_windows)
  tab = open_page()
  tab.resize(width, height)
  switch_motors_off(tab)
  point_at_mirror(tab, 0.0, -1.0)
  tab.pointer_down()
  point_at_mirror(tab, 0.0, 1.5)
  wait(6s)
  tab.pointer_up()
  wait(4s)
  expect gauges(tab)[0] == "89%" and has_spot_at(tab, 0.0, 7.5)
  expect_buttons_clear_of_star(tab)
  for button in star_toggles {
    tab.click(button)
    expect_pressed(tab, [button])
  }
}

test "on a small phone, all eighteen stars are clear of the buttons, and in view with the mirror" {
  set_time_limit(120s)
  tab = open_page()
  tab.resize(320, 640)
  try_experiment(tab, "Eighteen stars")
  wait(12s)
  for place in Place.all {
    expect has_spot_at(tab, place.center().x * 3.2, place.center().y * 3.2)
  }

  expect_buttons_clear_of_star(tab)
  for box in tab.bounding_boxes(css(".sky canvas, .mirror")) {
    expect box.y > -1.0 and box.y + box.height <= 640.0
  }
}

test "no button lies over the star's picture, at any size of window" {
  set_time_limit(120s)
  tab = open_on_device(each(false, true))

  // These bring out All off, All on and Switch on.
  try_experiment(tab, "Out of step")
  tab.click("Motor")
  wait(1s)
  expect tab.is_visible("Switch on")
  expect_no_button_over_star(tab)
}

test "no button lies over the star's picture in a challenge, with Tune or another tool" {
  set_time_limit(120s)
  tab = open_on_device(each(false, true))
  start_challenge(tab, 3)
  tab.click(each("Tune", "Motor"))
  expect_no_button_over_star(tab)
}

// The sizes lie on both sides of each one at which the style sheet changes its layout.
fn expect_no_button_over_star(tab: BrowserTab) {
  for width in [240, 320, 352, 353, 390, 480, 481, 576, 577, 700, 844, 1024, 1366, 2560] {
    for height in [240, 390, 512, 513, 640, 844, 1440] {
      tab.resize(width, height)
      picture = tab.bounding_box(css(".sky canvas"))
      expect tab.bounding_boxes(css("button")).filter(box => box.overlaps(picture)) == []
    }
  }
}

// ---- Tune and First light

fn expect_tuning_in_view(tab: BrowserTab, width: Int, height: Int) {
  parts = css(".sky canvas, .sky-options button, .mirror, .nudges button, .readings, .progress")
  boxes = tab.bounding_boxes(parts)
  expect boxes.size == 16 and boxes.has(tab.bounding_box("Undo")) and edges(tab).size == 6
  expect_in_window(boxes, width, height)
  for box in boxes {
    expect min(box.width, box.height) >= 24.0 and boxes.count(other => other.overlaps(box)) == 1
  }

  for part in ["html", ".readings", ".progress"] {
    expect not tab.overflows_horizontally(css(part))
  }
}

test "all that a player needs to tune fits on one screen, as soon as a challenge starts" {
  set_time_limit(120s)
  tab = open_on_device(each(false, true))
  for (width, height) in usual_windows {
    tab.resize(width, height)
    start_challenge(tab, 18)
    expect_tuning_in_view(tab, width, height)
    tab.click(segment("A1"))
    scroll_to_top(tab)
    expect tab.bounding_box(css("h1")).y > 0.0
    expect_tuning_in_view(tab, width, height)
  }
}

test "it still fits with the longest advice and the result, and no nudge button moves meanwhile" {
  set_time_limit(240s)
  (width, height) = each(usual_windows)
  tab = open_on_device(true)
  tab.resize(width, height)
  var player = Player { tab }
  start_challenge(tab, 3)
  three = to_stack(tab)
  scroll_to_top(tab)
  buttons = tab.bounding_boxes(css(".nudges button"))
  use_tool(tab, "Cover", ["A1"])
  tab.click("Tune")
  for label in three { player.stack(label) }
  tab.click(segment("A1"))
  expect advice(tab).ends_with("Uncover them all to finish.")
  expect_tuning_in_view(tab, width, height)
  expect tab.bounding_boxes(css(".nudges button")) == buttons

  use_tool(tab, "Cover", ["A1"])
  tab.click("Tune")
  player.win()
  tab.click(segment("A1"))
  expect_tuning_in_view(tab, width, height)
  expect tab.bounding_boxes(css(".nudges button")) == buttons
}

test "a challenge fits with any tool, and changing tools moves neither them nor the stage" {
  set_time_limit(120s)
  tab = open_on_device(each(false, true))
  for (width, height) in usual_windows {
    tab.resize(width, height)
    start_challenge(tab, 3)
    scroll_to_top(tab)

    // In a wide window, the stage lines up with Tune's readings.
    fixed =
      css(".toolbar button:not(.link)" + if width < height { ", .progress button" } else { "" })
    buttons = tab.bounding_boxes(fixed)
    for key in ["f", "c", "m"] {
      tab.press(key)
      expect tab.bounding_boxes(fixed) == buttons and not tab.overflows_horizontally(css("html"))
      parts = css(".sky, .sky-options button, .mirror, .progress, .gauge, .toolbar .segmented")
      expect_in_window(tab.bounding_boxes(parts), width, height)
    }
  }
}

test "choosing Tune brings the star back, if the page was scrolled to reach the tools" {
  tab = open_on_device(true)
  tab.resize(320, 640)
  tab.scroll_by(css("html"), 0, 300)
  expect tab.bounding_box(css(".sky")).y < 0.0
  tab.tap("Tune")
  expect tab.bounding_box(css(".sky")).y >= 0.0
}

// ---- Undo

test "Undo takes no row of its own, and is in view with every tool" {
  set_time_limit(120s)
  tab = open_on_device(each(false, true))
  for (width, height) in usual_windows {
    tab.resize(width, height)
    for key in ["f", "c", "m", "t"] {
      tab.press(key)
      scroll_to_top(tab)
      box = tab.bounding_box("Undo")
      expect box.y == tab.bounding_box("Names").y
      expect_in_window([box], width, height)
    }
  }
}

// It goes by the window, so it lands on whatever is there by then.
fn tap_window(tab: BrowserTab, x: F64, y: F64, has_touch_screen: Bool) {
  if has_touch_screen {
    tab.finger_down(css("html"), x, y)
    tab.finger_up()
  } else {
    tab.point_at(css("html"), x, y)
    tab.pointer_down()
    tab.pointer_up()
  }
}

test "each tap in one place takes back one more action, as a challenge comes and goes" {
  set_time_limit(240s)
  (width, height) = each(usual_windows)
  has_touch_screen = phones.has((width, height)) or each(true, false)
  tab = open_on_device(has_touch_screen)
  tab.resize(width, height)
  for (tool, pause, is_in_middle) in [
    ("Flick", 120ms, false),
    ("Cover", 2s, false),
    ("Motor", 120ms, true),
    ("Tune", 120ms, true),
  ] {
    for button in ["Still", "Start over"] { tab.click(button) }
    start_challenge(tab, 3)
    for button in ["Raise", tool] { tab.click(button) }
    try_experiment(tab, "Eighteen stars")
    scroll_to_top(tab)
    box = tab.bounding_box("Undo")
    (x, y) = (box.x + if is_in_middle { box.width / 2.0 } else { 12.0 }, box.y + box.height / 2.0)
    for _ in 0..2 {
      tap_window(tab, x, y, has_touch_screen)
      wait(pause)
    }

    expect tab.texts(css(".progress p, .moves")).map(text => text.first_bytes(7))
      == ["3 spots", "0 moves"]
    expect_no_sway(tab)
    tap_window(tab, x, y, has_touch_screen)
    wait(pause)
    expect tab.count(css(".progress")) == 0 and gauges(tab)[3] == "18 of 18"
    expect not tab.is_disabled("Undo")
    tap_window(tab, x, y, has_touch_screen)
    expect tab.is_disabled("Undo")
  }
}

// These have each of the style sheet's layouts, with the views limited by width and by height.
const varied_windows = usual_windows
  + [(360, 900), (412, 732), (576, 640), (768, 1024), (1024, 1366), (844, 390), (1024, 768)]

test "no Undo moves its own button, or leaves it over anything, with any tool or window" {
  set_time_limit(480s)
  tab = open_on_device(each(false, true))
  for (width, height) in varied_windows {
    tab.resize(width, height)
    for key in ["f", "c", "m", "t"] {
      // Going back, there's no challenge, one that's over, one in play, and none again.
      start_challenge(tab, 3)
      tab.press("m")
      tab.press_in(segment("A1"), "enter")
      for next in ["r", key] { tab.press(next) }
      scroll_to_top(tab)
      box = tab.bounding_box("Undo")
      for challenges in [1, 1, 0] {
        tab.press("u")
        expect tab.count(css(".progress")) == challenges
        parts = tab.bounding_boxes(css("button, .sky, .mirror, .readings, .progress, .gauge"))
        expect parts.filter(part => part.overlaps(box)) == [box]
      }
    }
  }
}

import test_tabs { BrowserTab, css, wait }
import ./helpers {
  expect_pressed, gauges, has_spot_at, marker_at, open_on_device, open_page, point_at_mirror,
  sky_at, start_challenge, switch_motors_off, try_experiment, use_tool,
}
import ./layout { Place }

with test_tabs

test "each name is on its own spot, and goes when that's covered" {
  set_time_limit(120s)
  tab = open_page()
  try_experiment(tab, "The Big Dipper")
  wait(10s)
  expect tab.count(css(".marker")) == 0
  point_at_mirror(tab, -1.732, -1.0)
  expect tab.texts(css(".marker")) == ["B6"]

  tab.click("Names")
  expect tab.texts(css(".marker")) == ["A1", "A2", "A3", "B2", "B3", "B6", "C6"]
  expect marker_at(tab, "B3") == (5.7, 1.5) and marker_at(tab, "C6") == (-4.5, -2.0)
  use_tool(tab, "Cover", ["A2"])
  expect tab.texts(css(".marker")) == ["A1", "A3", "B2", "B3", "B6", "C6"]
}

// The first dark stripe is at (0.217, 0.125) in the wide view, and the next bright one twice as
// far.
test "the close-up spreads the stripes by eight thirds, and can be undone" {
  tab = open_page()
  try_experiment(tab, "Two mirrors")
  expect sky_at(tab, 0.577, 0.333).r < 100 and has_spot_at(tab, 1.155, 0.667)
  expect has_spot_at(tab, 0.217, 0.125)
  tab.click("Close-up")
  wait(200ms)
  expect sky_at(tab, 0.217, 0.125).r < 100
}

test "a name stays on its spot in the close-up" {
  set_time_limit(120s)
  tab = open_page()
  try_experiment(tab, "The Big Dipper")
  tab.click("Names")
  tab.click("Close-up")
  wait(12s)
  expect marker_at(tab, "A1") == (-5.6, -4.0)
  expect sky_at(tab, -5.6, -4.0).r > 100 and sky_at(tab, -5.6, 4.0).r < 30
}

const star_buttons = ["Names", "Close-up", "Slow"]

fn expect_buttons_clear_of_star(tab: BrowserTab) {
  picture = tab.bounding_box(css(".sky canvas"))
  for button in star_buttons { expect not tab.bounding_box(button).overlaps(picture) }
}

test "a spot that's parked as low as it goes is clear of the star's buttons, which still work" {
  set_time_limit(120s)
  (width, height) = each((320, 640), (390, 844), (1366, 800))
  tab = open_page()
  tab.resize(width, height)
  switch_motors_off(tab)
  point_at_mirror(tab, 0.0, -1.0)
  tab.pointer_down()
  point_at_mirror(tab, 0.0, 1.5)
  wait(6s)
  tab.pointer_up()
  wait(4s)
  expect gauges(tab)[0] == "89%" and has_spot_at(tab, 0.0, 7.5)
  expect_buttons_clear_of_star(tab)
  for button in star_buttons {
    tab.click(button)
    expect_pressed(tab, [button])
  }
}

test "on a small phone, all eighteen stars are clear of the buttons, and in view with the mirror" {
  set_time_limit(120s)
  tab = open_page()
  tab.resize(320, 640)
  try_experiment(tab, "Eighteen stars")
  wait(12s)
  for place in Place.all {
    expect has_spot_at(tab, place.center().x * 3.2, place.center().y * 3.2)
  }

  expect_buttons_clear_of_star(tab)
  for box in tab.bounding_boxes(css(".sky canvas, .mirror")) {
    expect box.y > -1.0 and box.y + box.height <= 640.0
  }
}

test "no button lies over the star's picture, at any size of window" {
  set_time_limit(120s)
  tab = open_on_device(each(false, true))

  // These bring out All off, All on and Switch on.
  try_experiment(tab, "Out of step")
  tab.click("Motor")
  wait(1s)
  expect tab.is_visible("Switch on")
  expect_no_button_over_star(tab)
}

test "nor does one with Tune, or in a challenge" {
  set_time_limit(120s)
  tab = open_on_device(each(false, true))
  start_challenge(tab, 3)
  tab.click(each("Tune", "Motor"))
  expect_no_button_over_star(tab)
}

// The sizes lie on both sides of each one at which the style sheet changes its layout.
fn expect_no_button_over_star(tab: BrowserTab) {
  for width in [240, 320, 352, 353, 390, 480, 481, 576, 577, 700, 844, 1024, 1366, 2560] {
    for height in [240, 390, 512, 513, 640, 844, 1440] {
      tab.resize(width, height)
      picture = tab.bounding_box(css(".sky canvas"))
      expect tab.bounding_boxes(css("button")).filter(box => box.overlaps(picture)) == []
    }
  }
}

test "the star, its buttons and the mirror fit on one screen, with the buttons just under the star" {
  set_time_limit(120s)
  tab = open_on_device(each(false, true))
  for (width, height) in [(320, 640), (390, 844), (1366, 800)] {
    tab.resize(width, height)
    expect not tab.overflows_horizontally(css("html"))
    for box in tab.bounding_boxes(css(".sky canvas, .sky-options button, .mirror")) {
      expect box.x >= 0.0 and box.x + box.width <= F64(width)
      expect box.y >= 0.0 and box.y + box.height <= F64(height)
    }

    picture = tab.bounding_box(css(".sky canvas"))
    for button in star_buttons {
      box = tab.bounding_box(button)
      expect 0.0 <= box.y - (picture.y + picture.height) <= 16.0
      expect box.x >= picture.x and box.x + box.width <= picture.x + picture.width
    }
  }
}

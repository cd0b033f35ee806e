// Steps and questions that the tests share.
import test_tabs { BrowserTab, TestColor, css, open_blank_tab, open_tab, wait }
import ./layout { Place }
import ./pose { Pose }
import ./vector { Vector }

// The poses of a mirror that's in line, but for one segment.
pub fn flat_except(place: Place, pose: Pose) -> List<Pose> {
  Place.all.map(other => if other == place { pose } else { Pose {} })
}

// Ten frames a second is the fewest at which the telescope keeps real time. The wind is stopped, so
// that only the test moves the mirror.
pub fn open_page() -> BrowserTab {
  tab = open_tab("/")
  tab.set_frame_rate(10)
  tab.click("Still")
  tab.click("Start over")
  wait(200ms)
  tab
}

pub const phones: List<(Int, Int)> = [(320, 640), (390, 844)]

// The buttons are larger on a touch screen.
pub fn open_on_device(has_touch_screen: Bool) -> BrowserTab {
  tab = open_blank_tab()
  if has_touch_screen { tab.add_touch_screen() }
  tab.visit("/")
  tab.set_frame_rate(10)
  tab
}

pub fn segment(label: Str) -> Text { css(".segment[data-place={label}]") }

pub fn experiment(title: Str) -> Text { css(".experiments button", showing: title) }

pub fn expect_pressed(tab: BrowserTab, buttons: [Str]) {
  for button in buttons { expect tab.attribute(button, "aria-pressed") == "true" }
}

pub fn expect_not_pressed(tab: BrowserTab, buttons: [Str]) {
  for button in buttons { expect tab.attribute(button, "aria-pressed") == "false" }
}

// The color where a spot with this tilt would be. The picture runs from -9 to 9.
pub fn sky_at(tab: BrowserTab, x: F64, y: F64) -> TestColor {
  side = tab.bounding_box(css(".sky canvas")).width
  tab.color_at(css(".sky canvas"), side * (0.5 + x / 18.0) + 0.5, side * (0.5 + y / 18.0) + 0.5)
}

// A spot is gold, and the faint light between spots is blue.
pub fn has_spot_at(tab: BrowserTab, x: F64, y: F64) -> Bool { sky_at(tab, x, y).r > 170 }

// Only the light of most of the segments, arriving in step, is bright enough to look white.
pub fn is_middle_white(tab: BrowserTab) -> Bool { sky_at(tab, 0.0, 0.0).b > 250 }

pub fn marker_at(tab: BrowserTab, label: Str) -> (F64, F64) {
  middle_in_sky(tab, css(".marker", text: label))
}

// Where an element's middle is, as a tilt in the wide view.
pub fn middle_in_sky(tab: BrowserTab, target: Str) -> (F64, F64) {
  sky = tab.bounding_box(css(".sky"))
  box = tab.bounding_box(target)
  x = (box.x + box.width / 2.0 - sky.x) / sky.width
  y = (box.y + box.height / 2.0 - sky.y) / sky.height
  ((18.0 * x - 9.0).round_to(1), (18.0 * y - 9.0).round_to(1))
}

// Turns widths of a segment from the hub into pixels from the top left of the mirror's picture.
pub fn on_mirror(tab: BrowserTab, x: F64, y: F64) -> (F64, F64) {
  side = tab.bounding_box(css(".mirror")).width
  (side * (0.5 + x / 5.8), side * (0.5 + y / 5.8))
}

pub fn mirror_at(tab: BrowserTab, x: F64, y: F64) -> TestColor {
  (left, top) = on_mirror(tab, x, y)
  tab.color_at(css(".mirror canvas"), left, top)
}

pub fn point_at_mirror(tab: BrowserTab, x: F64, y: F64) {
  (left, top) = on_mirror(tab, x, y)
  tab.point_at(css(".mirror"), left, top)
}

pub fn tap_mirror(tab: BrowserTab, x: F64, y: F64) {
  point_at_mirror(tab, x, y)
  tab.pointer_down()
  tab.pointer_up()
}

pub fn put_finger(tab: BrowserTab, finger: Int, x: F64, y: F64) {
  (left, top) = on_mirror(tab, x, y)
  tab.finger_down(css(".mirror"), left, top, finger: finger)
}

pub fn slide_finger(tab: BrowserTab, finger: Int, x: F64, y: F64) {
  (left, top) = on_mirror(tab, x, y)
  tab.finger_move(css(".mirror"), left, top, finger: finger)
}

// Puts a finger on a point of the mirror, and slides it by so many pixels.
pub fn touch_and_slide(tab: BrowserTab, point: Vector, pixels: Vector) {
  (left, top) = on_mirror(tab, point.x, point.y)
  tab.finger_down(css(".mirror"), left, top)
  tab.finger_move(css(".mirror"), left + pixels.x, top + pixels.y)
}

// Takes hold of a segment from the keyboard, and doesn't let go.
pub fn drag_by_keys(tab: BrowserTab, label: Str, key: Str, presses: Int) {
  tab.focus(segment(label))
  tab.key_down("shift")
  for _ in 0..presses { tab.press(key) }
}

// How far the picture has swayed with the frame.
pub fn sway(tab: BrowserTab) -> Vector {
  (still, swayed) = (tab.bounding_box(css(".mirror")), tab.bounding_box(css(".mirror canvas")))
  Vector { x: swayed.x - still.x, y: swayed.y - still.y } * (5.8 / still.width)
}

// Watches each frame of the next half second, which is longer than a sway to each side.
pub fn expect_no_sway(tab: BrowserTab) {
  for _ in 0..5 {
    wait(100ms)
    expect sway(tab) == Vector {}
  }
}

pub fn use_tool(tab: BrowserTab, tool: Str, labels: [Str]) {
  tab.click(tool)
  for label in labels { tab.click(segment(label)) }
  wait(200ms)
}

// Sharpness, largest step, beams and motors.
pub fn gauges(tab: BrowserTab) -> List<Text> { tab.texts(css(".gauge dd")) }

pub fn status(tab: BrowserTab) -> Text { tab.texts(css(".gauges [role=status]")).join("") }

pub fn try_experiment(tab: BrowserTab, title: Str) {
  tab.click(experiment(title))
  wait(200ms)
}

pub fn start_challenge(tab: BrowserTab, size: Int) { tab.click("First light with {size} segments") }

pub fn leave_close_up(tab: BrowserTab) {
  expect_pressed(tab, ["Close-up"])
  tab.click("Close-up")
  wait(200ms)
}

// The names are shown because they tell just where each spot is.
pub fn open_dipper() -> BrowserTab {
  tab = open_page()
  tab.click("Names")
  try_experiment(tab, "The Big Dipper")
  wait(12s)
  tab
}

pub const dipper_spots = [
  ("B6", -6.9, -0.3), ("C6", -4.5, -2.0), ("A1", -2.1, -1.5), ("A2", 0.7, -0.8), ("A3", 1.6, 1.7),
  ("B3", 5.7, 1.5), ("B2", 6.3, -1.7),
]

pub fn expect_dipper_intact(tab: BrowserTab) {
  expect gauges(tab)[2..] == ["7 of 18", "11 of 18"]
  for (label, x, y) in dipper_spots {
    expect marker_at(tab, label) == (x, y) and has_spot_at(tab, x, y)
  }
}

pub fn switch_motors_off(tab: BrowserTab) {
  tab.click("Motor")
  tab.click("All off")
}

// This waits for the gauges to catch up.
pub fn nudge(tab: BrowserTab, way: Str, times: Int = 1) {
  for _ in 0..times { tab.click(way) }
  wait(200ms)
}

pub fn chosen(tab: BrowserTab) -> Text { tab.texts(css(".readings strong")).join("") }
pub fn tilt(tab: BrowserTab) -> List<Text> { tab.texts(css(".tilt p")) }

// Each neighbor's name, and the chosen segment's height above it.
pub fn edges(tab: BrowserTab) -> List<Text> {
  tab.texts(css(".edges dt, .edges dd")).chunks(2).map(pair => pair.join(" "))
}

// The stage or the result, or nothing if there's no challenge.
pub fn heading(tab: BrowserTab) -> Text { tab.texts(css(".progress h2")).join("") }

pub fn advice(tab: BrowserTab) -> Text { tab.texts(css(".progress p")).join("") }
pub fn moves(tab: BrowserTab) -> Text { tab.texts(css(".moves")).join("") }

pub fn to_stack(tab: BrowserTab) -> List<Text> {
  marked = Place.all.filter(place => tab.name_of(segment(place.label)).contains("to stack"))
  marked.map(place => place.label)
}

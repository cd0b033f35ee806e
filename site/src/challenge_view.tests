import test_tabs { BrowserTab, css, wait }
import ./helpers {
  chosen, drag_by_keys, edges, expect_not_pressed, expect_pressed, experiment, gauges, marker_at,
  mirror_at, nudge, open_on_device, open_page, point_at_mirror, put_finger, segment, slide_finger,
  start_challenge, switch_motors_off, tilt, touch_and_slide, try_experiment, use_tool,
}
import ./layout { Place }
import ./vector { Vector }

with test_tabs

// The stage or the result, or nothing if there's neither.
fn heading(tab: BrowserTab) -> Text { tab.texts(css(".progress h2")).join("") }

fn advice(tab: BrowserTab) -> Text { tab.texts(css(".progress p")).join("") }
fn moves(tab: BrowserTab) -> Text { tab.texts(css(".moves")).join("") }

fn to_stack(tab: BrowserTab) -> List<Text> {
  marked = Place.all.filter(place => tab.name_of(segment(place.label)).contains("to stack"))
  marked.map(place => place.label)
}

fn number_in(word: Str) -> Int {
  word.replace(",", "").replace("−", "-").to_int() else panic("{word} isn't a number")
}

// Someone who goes only by what the page shows, and keeps their own count of moves until they win.
type Player { tab: BrowserTab, uses_keys: Bool = false, moves: Int = 0 }

table key_for(button: Str) -> Str? {
  "Left"  => "left"
  "Right" => "right"
  "Up"    => "up"
  "Down"  => "down"
  "Raise" => "pageup"
  "Lower" => "pagedown"
  else    => none
}

// By keyboard, it nudges with the shortcuts, and tabs its way to any other control.
fn Player.press(self, target: Str) {
  if not @uses_keys { return @tab.click(target) }
  if key_for(target) is some(key) { return @tab.press(key) }
  for _ in 0..60 {
    if @tab.is_focused(target) { return @tab.press("enter") }
    @tab.press("tab")
  }

  panic("Tab never reaches {target}")
}

// Nudges a reading to within 25 nm of zero, with `less` if it's above that and `more` if it's
// below.
fn Player.cancel_out(edit self, reading: Int, less: Str, more: Str) {
  fine_steps = (reading.abs() + 25) / 50
  for (stride, count) in [("Coarse", fine_steps / 10), ("Fine", fine_steps % 10)] {
    if count > 0 and @tab.attribute(stride, "aria-pressed") == "false" {
      if @uses_keys { @tab.press("x") } else { @tab.click(stride) }
    }

    for _ in 0..count {
      if heading(@tab) != "First light!" { @moves += 1 }
      @press(if reading > 0 { less } else { more })
    }
  }
}

fn Player.stack(edit self, label: Str) {
  @press(segment(label))
  for reading in tilt(@tab) {
    words = reading.words().list()
    size = number_in(words[0])
    match words[1] {
      "left" => @cancel_out(-size, "Left", "Right")
      "right" => @cancel_out(size, "Left", "Right")
      "up" => @cancel_out(-size, "Up", "Down")
      "down" => @cancel_out(size, "Up", "Down")
      else => {}
    }
  }
}

// The first edge is against the hub or the inner ring.
fn Player.level(edit self, label: Str, above: Int = 0) {
  @press(segment(label))
  @cancel_out(number_in(edges(@tab)[0].words().list()[1]) - above, "Lower", "Raise")
}

fn Player.win(edit self) {
  for label in to_stack(@tab) { @stack(label) }
  expect heading(@tab) == "Phase"
  for place in Place.all { @level(place.label) }
  expect heading(@tab) == "First light!"
  expect advice(@tab) == "You lined the mirror up by hand, in {@moves} moves."
}

test "First light is won by stacking the spots, and then leveling from the hub outward" {
  set_time_limit(480s)
  (size, uses_keys) = each((18, false), (6, false), (3, true))
  tab = open_page()
  var player = Player { tab, uses_keys }
  for button in ["Gale", "Close-up", "Cover", "Cover all", "First light with {size} segments"] {
    player.press(button)
  }

  expect_pressed(tab, ["Still", "Tune"])
  expect_not_pressed(tab, ["Close-up"])
  expect tab.is_focused(segment("A1"))
  expect gauges(tab)[2..] == ["18 of 18", "0 of 18"] and to_stack(tab).size == size
  expect heading(tab) == "Stack" and advice(tab).starts_with("{size} spots to stack.")
  player.win()

  wait(15s)
  expect number_in(gauges(tab)[0].replace("%", "")) >= 90
  expect number_in(gauges(tab)[1].replace(" nm", "")) <= 200
  result = advice(tab)
  for button in ["Shake the frame", "Raise", "Motor", "All on"] { player.press(button) }
  wait(1s)
  expect heading(tab) == "First light!" and advice(tab) == result and to_stack(tab) == []
  player.press("Try again")
  expect heading(tab) == "Stack" and moves(tab) == "0 moves" and to_stack(tab).size == size
}

test "it isn't won by covering what's wrong, a whole wave out, or with a cover left on" {
  set_time_limit(240s)
  tab = open_page()
  var player = Player { tab }
  start_challenge(tab, 3)
  three = to_stack(tab)
  use_tool(tab, "Cover", three)
  wait(12s)
  expect gauges(tab)[0] == "100%" and heading(tab) == "Stack"

  tab.click("Tune")
  for label in three { player.stack(label) }
  for label in three[..2] { player.level(label) }
  player.level(three[2], above: 1000)
  tab.click("Cover")
  tab.click("Uncover all")
  wait(1s)
  expect number_in(gauges(tab)[0].replace("%", "")) > 90 and heading(tab) == "Phase"
  expect advice(tab)
    == "Level each segment with Raise and Lower, working outward from the hub. "
      + "Get Sharpness to at least 90%, and Largest step to at most 200 nm."

  use_tool(tab, "Cover", three[2..])
  tab.click("Tune")
  player.level(three[2])
  wait(1s)
  expect heading(tab) == "Phase" and advice(tab).ends_with("Uncover them all to finish.")
  use_tool(tab, "Cover", three[2..])
  expect heading(tab) == "First light!"
}

test "a motor ends it unwon, and Try again brings back the same spots" {
  set_time_limit(240s)
  tab = open_page()
  tab.click("Names")
  start_challenge(tab, 6)
  wait(20s)
  six = to_stack(tab)
  spots = six.map(label => marker_at(tab, label))
  expect tab.texts(css(".marker")) == six
  tab.click(segment(six[0]))
  nudge(tab, "Left", times: 3)
  expect moves(tab) == "3 moves"
  use_tool(tab, "Motor", ["C2", "C2"])
  expect heading(tab) == "The motors took over." and to_stack(tab) == []

  tab.click("All on")
  wait(15s)
  expect gauges(tab)[0] == "100%"
  tab.click("All off")
  wait(1s)
  expect heading(tab) == "The motors took over."

  tab.click("Try again")
  wait(20s)
  expect to_stack(tab) == six and six.map(label => marker_at(tab, label)) == spots
  expect gauges(tab)[3] == "0 of 18" and moves(tab) == "0 moves"
  tab.click("Start over")
  wait(200ms)
  expect gauges(tab)[0] == "100%" and heading(tab) == "" and not tab.is_visible("Try again")
}

test "Switch on ends it too, a new one has a new scramble, and an experiment clears it away" {
  tab = open_page()
  start_challenge(tab, 18)
  first = tilt(tab)
  wait(8s)
  tab.click("Switch on")
  expect heading(tab) == "The motors took over."
  start_challenge(tab, 18)
  expect heading(tab) == "Stack" and tilt(tab) != first
  try_experiment(tab, "Eighteen stars")
  expect heading(tab) == "" and to_stack(tab) == []
}

test "only a drag of a hexagon, or a nudge that does something, is a move" {
  tab = open_page()
  start_challenge(tab, 3)
  use_tool(tab, "Flick", ["B2"])
  point_at_mirror(tab, 2.76, 0.0)
  tab.pointer_down()
  point_at_mirror(tab, 2.0, 0.0)
  tab.pointer_up()
  use_tool(tab, "Cover", ["B2"])
  for button in ["Shake the frame", "Gale"] { tab.click(button) }
  switch_motors_off(tab)
  use_tool(tab, "Tune", ["B2"])
  expect moves(tab) == "0 moves"

  tab.click("Try again")
  put_finger(tab, 1, 0.0, 1.0)
  for x in [0.3, 0.6] { slide_finger(tab, 1, x, 1.0) }
  tab.click("Raise")
  tab.finger_up()
  expect moves(tab) == "1 move" and chosen(tab) == "A4"
  drag_by_keys(tab, "B3", "left", 3)
  tab.key_up("shift")
  expect moves(tab) == "2 moves"

  // No mount starts more than 1,500 nm from level, so these reach the stop.
  nudge(tab, "Raise", times: 19)
  at_stop = moves(tab)
  nudge(tab, "Raise")
  expect moves(tab) == at_stop and at_stop != "2 moves"
}

fn slide_right(tab: BrowserTab, place: Place, pixels: F64) {
  touch_and_slide(tab, place.center(), Vector { x: pixels })
  wait(1s)
  tab.finger_up()
}

test "on a phone, a tap that slides 9 px is no move, and a slide of 14 px is one" {
  set_time_limit(120s)
  (width, height) = each((320, 640), (390, 844))
  tab = open_on_device(true)
  tab.resize(width, height)
  start_challenge(tab, 3)
  wait(12s)
  three = to_stack(tab)
  in_line = Place.all.filter(place => place != :a1 and not three.has(place.label))
  slide_right(tab, in_line[0], 9.0)
  expect chosen(tab) == in_line[0].label and tilt(tab) == ["0 sideways", "0 up or down"]
  expect moves(tab) == "0 moves"
  tab.click("Cover")
  slide_right(tab, in_line[0], 9.0)
  expect tab.name_of(segment(in_line[0].label)).contains("covered") and gauges(tab)[2] == "17 of 18"
  tab.click("Tune")
  slide_right(tab, in_line[1], 14.0)
  expect moves(tab) == "1 move" and tilt(tab)[0].ends_with("right")
}

test "starting lets go of a hexagon, and it isn't won while one is held" {
  set_time_limit(120s)
  tab = open_page()
  var player = Player { tab }
  put_finger(tab, 1, 0.0, 1.0)
  slide_finger(tab, 1, 1.0, 1.0)
  start_challenge(tab, 3)
  slide_finger(tab, 1, 1.2, 1.0)
  wait(1s)
  tab.finger_up()
  three = to_stack(tab)
  expect three.size == 3 and moves(tab) == "0 moves"

  // The finger comes back to where it began, so it holds the hexagon in line.
  held = Place.all.first_where(place => not three.has(place.label)) else panic("none is in line")
  put_finger(tab, 1, held.center().x, held.center().y)
  for x in [0.3, 0.0] { slide_finger(tab, 1, held.center().x + x, held.center().y) }
  for label in three { player.stack(label) }
  for label in three { player.level(label) }
  wait(1s)
  expect heading(tab) == "Phase"
  tab.finger_up()
  wait(200ms)
  expect advice(tab) == "You lined the mirror up by hand, in {player.moves + 1} moves."
}

test "the hexagons that are still to stack have a blue ring, with any tool" {
  set_time_limit(120s)
  tab = open_page()
  var player = Player { tab }
  start_challenge(tab, 3)
  three = to_stack(tab)
  for label in three[..2] { player.stack(label) }
  tab.click("Flick")
  wait(5s)

  // A hexagon leans by up to 0.12, so a line across its middle is sure to meet the ring.
  ringed = Place.all.filter(place => {
    List.filled_by(7, i => place.center().x + 0.05 * F64(i)).any(x => {
      color = mirror_at(tab, x, place.center().y)
      color.b > 240 and color.r < 80
    })
  })

  expect ringed.map(place => "{place.label}") == three[2..] and to_stack(tab) == three[2..]
  expect advice(tab).starts_with("1 spot to stack.")
}

// The stage, the moves and the chosen segment's readings.
fn standing(tab: BrowserTab) -> List<Text> {
  tab.texts(css(".progress h2, .moves")) + tilt(tab) + edges(tab)
}

test "Undo takes back a shake or Try again, with the moves, and the game can still be won" {
  set_time_limit(300s)
  tab = open_page()
  var player = Player { tab }
  start_challenge(tab, 6)
  for label in to_stack(tab) { player.stack(label) }
  tab.click(segment("A1"))
  noted = standing(tab)
  expect noted[..2] == ["Phase", "{player.moves} moves"]

  tab.click("Shake the frame")
  expect advice(tab).starts_with("18 spots to stack.")
  nudge(tab, "Raise", times: 2)
  expect moves(tab) == "{player.moves + 2} moves"
  for _ in 0..3 { tab.click("Undo") }
  expect standing(tab) == noted

  for slip in ["Try again", "First light with 3 segments", experiment("Eighteen stars")] {
    tab.click(slip)
    wait(500ms)
    tab.click("Undo")
    expect standing(tab) == noted
  }

  put_finger(tab, 1, 0.0, -1.0)
  slide_finger(tab, 1, 1.0, -1.0)
  wait(500ms)
  tab.finger_up()
  expect moves(tab) == "{player.moves + 1} moves"
  tab.click("Undo")
  expect standing(tab) == noted
  player.win()
}

// Makes the Fine nudges that level each segment, and returns the one that wins.
fn Player.level_until_won(edit self) -> Text {
  @press("Fine")
  for place in Place.all {
    @press(segment(place.label))
    height = number_in(edges(@tab)[0].words().list()[1])
    way = if height > 0 { "Lower" } else { "Raise" }
    for _ in 0..(height.abs() + 25) / 50 {
      @press(way)
      @moves += 1
      if heading(@tab) == "First light!" { return way }
    }
  }

  panic("it was never won")
}

test "Undo takes back a win, and brings one back" {
  set_time_limit(300s)
  tab = open_page()
  var player = Player { tab }
  start_challenge(tab, 3)
  for label in to_stack(tab) { player.stack(label) }
  winning_nudge = player.level_until_won()
  result = "You lined the mirror up by hand, in {player.moves} moves."
  expect advice(tab) == result

  tab.click("Undo")
  wait(1s)
  expect heading(tab) == "Phase" and moves(tab) == "{player.moves - 1} moves"
  tab.click(winning_nudge)
  expect advice(tab) == result
  for slip in ["First light with 18 segments", "Start over"] {
    tab.click(slip)
    expect heading(tab) != "First light!"
    tab.click("Undo")
    expect heading(tab) == "First light!" and advice(tab) == result
  }

  // Motors that came on after the win don't stop it from being played again.
  for button in ["Motor", "All on"] { tab.click(button) }
  wait(3s)
  tab.click("Undo")
  expect heading(tab) == "First light!" and advice(tab) == result
  tab.click("Undo")
  expect heading(tab) == "Phase" and moves(tab) == "{player.moves - 1} moves"
  for button in ["Tune", winning_nudge] { tab.click(button) }
  expect advice(tab) == result
}

test "Undo takes back a slip that switched motors on, and the game can still be won" {
  set_time_limit(300s)
  tab = open_page()
  var player = Player { tab }
  start_challenge(tab, 3)
  for label in to_stack(tab) { player.stack(label) }
  tab.click(segment("A1"))
  noted = standing(tab)
  expect noted[..2] == ["Phase", "{player.moves} moves"]

  slips: List<List<Text>> = [
    ["Start over"],
    ["Motor", "All on"],
    ["Motor", segment("A1")],
    [experiment("Two mirrors")],
    [experiment("The Big Dipper")],
  ]

  for slip in slips {
    for button in slip { tab.click(button) }
    wait(10s)
    expect heading(tab) != "Phase" and gauges(tab)[3] != "0 of 18"
    for button in ["Undo", "Tune"] { tab.click(button) }
    wait(200ms)
    expect standing(tab) == noted and gauges(tab)[3] == "0 of 18"
  }

  player.win()
}

test "once the motors have taken over, only undoing their switch reopens the challenge" {
  set_time_limit(120s)
  tab = open_page()
  start_challenge(tab, 3)
  wait(12s)
  nudge(tab, "Raise")
  noted = standing(tab)
  tab.click("Switch on")
  wait(20s)
  switch_motors_off(tab)
  expect heading(tab) == "The motors took over."
  tab.click("Tune")
  nudge(tab, "Raise")
  expect heading(tab) == "The motors took over."

  for motors in ["0 of 18", "18 of 18"] {
    tab.click("Undo")
    wait(200ms)
    expect heading(tab) == "The motors took over." and gauges(tab)[3] == motors
  }

  tab.click("Undo")
  expect advice(tab).starts_with("3 spots to stack.") and moves(tab) == "1 move"
  expect standing(tab) == noted and gauges(tab)[3] == "0 of 18"
}

const sizes_to_fit = [(320, 640), (390, 844), (1366, 800)]

// Undo is one of the buttons under the star.
fn expect_all_in_view(tab: BrowserTab, width: Int, height: Int) {
  parts = css(".sky canvas, .sky-options button, .mirror, .nudges button, .readings, .progress")
  boxes = tab.bounding_boxes(parts)
  expect boxes.size == 16 and boxes.has(tab.bounding_box("Undo")) and edges(tab).size == 6
  for box in boxes {
    expect box.x >= 0.0 and box.x + box.width <= F64(width)
    expect box.y >= 0.0 and box.y + box.height <= F64(height)
    expect min(box.width, box.height) >= 24.0 and boxes.count(other => other.overlaps(box)) == 1
  }

  for part in ["html", ".readings", ".progress"] {
    expect not tab.overflows_horizontally(css(part))
  }
}

test "all that a player needs to tune fits on one screen, as soon as a challenge starts" {
  set_time_limit(120s)
  tab = open_on_device(each(false, true))
  for (width, height) in sizes_to_fit {
    tab.resize(width, height)
    start_challenge(tab, 18)
    expect_all_in_view(tab, width, height)
    tab.click(segment("A1"))
    tab.scroll_by(css("html"), 0, -9999)
    expect tab.bounding_box(css("h1")).y > 0.0
    expect_all_in_view(tab, width, height)
  }
}

test "it still fits with the longest advice and the result, and no nudge button moves meanwhile" {
  set_time_limit(240s)
  (width, height) = each(sizes_to_fit)
  tab = open_on_device(true)
  tab.resize(width, height)
  var player = Player { tab }
  start_challenge(tab, 3)
  three = to_stack(tab)
  tab.scroll_by(css("html"), 0, -9999)
  buttons = tab.bounding_boxes(css(".nudges button"))
  use_tool(tab, "Cover", ["A1"])
  tab.click("Tune")
  for label in three { player.stack(label) }
  tab.click(segment("A1"))
  expect advice(tab).ends_with("Uncover them all to finish.")
  expect_all_in_view(tab, width, height)
  expect tab.bounding_boxes(css(".nudges button")) == buttons

  use_tool(tab, "Cover", ["A1"])
  tab.click("Tune")
  player.win()
  tab.click(segment("A1"))
  expect_all_in_view(tab, width, height)
  expect tab.bounding_boxes(css(".nudges button")) == buttons
}

test "a challenge fits with any tool, and changing tools moves neither them nor the stage" {
  set_time_limit(120s)
  tab = open_on_device(each(false, true))
  for (width, height) in sizes_to_fit {
    tab.resize(width, height)
    start_challenge(tab, 3)
    tab.scroll_by(css("html"), 0, -9999)

    // In a wide window, the stage lines up with Tune's readings.
    fixed =
      css(".toolbar button:not(.link)" + if width < height { ", .progress button" } else { "" })
    buttons = tab.bounding_boxes(fixed)
    for key in ["f", "c", "m"] {
      tab.press(key)
      expect tab.bounding_boxes(fixed) == buttons and not tab.overflows_horizontally(css("html"))
      parts = css(".sky, .sky-options button, .mirror, .progress, .gauge, .toolbar .segmented")
      for box in tab.bounding_boxes(parts) {
        expect box.x >= 0.0 and box.x + box.width <= F64(width)
        expect box.y >= 0.0 and box.y + box.height <= F64(height)
      }
    }
  }
}

test "choosing Tune brings the star back, if the page was scrolled to reach the tools" {
  tab = open_on_device(true)
  tab.resize(320, 640)
  tab.scroll_by(css("html"), 0, 300)
  expect tab.bounding_box(css(".sky")).y < 0.0
  tab.tap("Tune")
  expect tab.bounding_box(css(".sky")).y >= 0.0
}

// What Undo does to First light.
import test_tabs { BrowserTab, css, wait }
import ./helpers {
  advice, drag_by_keys, edges, expect_not_pressed, expect_pressed, experiment, gauges, heading,
  moves, nudge, open_page, point_at_mirror, put_finger, segment, slide_finger, start_challenge,
  switch_motors_off, tilt, to_stack, use_tool,
}
import ./player { Player, height }

with test_tabs

// The stage, the moves and the chosen segment's readings.
fn standing(tab: BrowserTab) -> List<Text> {
  tab.texts(css(".progress h2, .moves")) + tilt(tab) + edges(tab)
}

test "Undo takes back a shake or Try again, with the moves, and the game can still be won" {
  set_time_limit(300s)
  tab = open_page()
  var player = Player { tab }
  start_challenge(tab, 6)
  for label in to_stack(tab) { player.stack(label) }
  tab.click(segment("A1"))
  noted = standing(tab)
  expect noted[..2] == ["Phase", "{player.moves} moves"]

  tab.click("Shake the frame")
  expect advice(tab).starts_with("18 spots to stack.")
  nudge(tab, "Raise", times: 2)
  expect moves(tab) == "{player.moves + 2} moves"
  for _ in 0..3 { tab.click("Undo") }
  expect standing(tab) == noted

  for slip in ["Try again", "First light with 3 segments", experiment("Eighteen stars")] {
    tab.click(slip)
    wait(500ms)
    tab.click("Undo")
    expect standing(tab) == noted
  }

  put_finger(tab, 1, 0.0, -1.0)
  slide_finger(tab, 1, 1.0, -1.0)
  wait(500ms)
  tab.finger_up()
  expect moves(tab) == "{player.moves + 1} moves"
  tab.click("Undo")
  expect standing(tab) == noted
  player.win()
}

test "Undo takes back a win, and brings one back" {
  set_time_limit(300s)
  tab = open_page()
  var player = Player { tab }
  start_challenge(tab, 3)
  for label in to_stack(tab) { player.stack(label) }
  winning_nudge = player.level_until_won()
  result = "You lined the mirror up by hand, in {player.moves} moves."
  expect advice(tab) == result

  tab.click("Undo")
  wait(1s)
  expect heading(tab) == "Phase" and moves(tab) == "{player.moves - 1} moves"
  tab.click(winning_nudge)
  expect advice(tab) == result
  for slip in ["First light with 18 segments", "Start over"] {
    tab.click(slip)
    expect heading(tab) != "First light!"
    tab.click("Undo")
    expect heading(tab) == "First light!" and advice(tab) == result
  }

  // Motors that came on after the win don't stop it from being played again.
  for button in ["Motor", "All on"] { tab.click(button) }
  wait(3s)
  tab.click("Undo")
  expect heading(tab) == "First light!" and advice(tab) == result
  tab.click("Undo")
  expect heading(tab) == "Phase" and moves(tab) == "{player.moves - 1} moves"
  for button in ["Tune", winning_nudge] { tab.click(button) }
  expect advice(tab) == result
}

test "Undo takes back a slip that switched motors on, and the game can still be won" {
  set_time_limit(300s)
  tab = open_page()
  var player = Player { tab }
  start_challenge(tab, 3)
  for label in to_stack(tab) { player.stack(label) }
  tab.click(segment("A1"))
  noted = standing(tab)
  expect noted[..2] == ["Phase", "{player.moves} moves"]

  slips: List<List<Text>> = [
    ["Start over"],
    ["Motor", "All on"],
    ["Motor", segment("A1")],
    [experiment("Two mirrors")],
    [experiment("The Big Dipper")],
  ]

  for slip in slips {
    for button in slip { tab.click(button) }
    wait(10s)
    expect heading(tab) != "Phase" and gauges(tab)[3] != "0 of 18"
    for button in ["Undo", "Tune"] { tab.click(button) }
    wait(200ms)
    expect standing(tab) == noted and gauges(tab)[3] == "0 of 18"
  }

  player.win()
}

test "once the motors have taken over, only undoing their switch reopens the challenge" {
  set_time_limit(120s)
  tab = open_page()
  start_challenge(tab, 3)
  wait(12s)
  nudge(tab, "Raise")
  noted = standing(tab)
  tab.click("Switch on")
  wait(20s)
  switch_motors_off(tab)
  expect heading(tab) == "The motors took over."
  tab.click("Tune")
  nudge(tab, "Raise")
  expect heading(tab) == "The motors took over."

  for motors in ["0 of 18", "18 of 18"] {
    tab.click("Undo")
    wait(200ms)
    expect heading(tab) == "The motors took over." and gauges(tab)[3] == motors
  }

  tab.click("Undo")
  expect advice(tab).starts_with("3 spots to stack.") and moves(tab) == "1 move"
  expect standing(tab) == noted and gauges(tab)[3] == "0 of 18"
}

test "with Motor or Cover, a drag is one move and one action, and isn't a tap" {
  set_time_limit(120s)
  tab = open_page()
  start_challenge(tab, 3)
  wait(12s)
  tab.click("Motor")
  point_at_mirror(tab, 0.0, 1.0)
  tab.pointer_down()
  point_at_mirror(tab, 0.5, 1.0)
  wait(1s)
  tab.pointer_up()
  expect moves(tab) == "1 move" and heading(tab) == "Stack" and gauges(tab)[3] == "0 of 18"

  tab.click("Cover")
  drag_by_keys(tab, "B1", "left", 3)
  tab.key_up("shift")
  expect moves(tab) == "2 moves" and gauges(tab)[2] == "18 of 18"
  for _ in 0..2 { tab.click("Undo") }
  expect advice(tab).starts_with("3 spots to stack.") and moves(tab) == "0 moves"
}

test "Undo takes back Try again and then a motor, and leaves what Try again chose" {
  set_time_limit(120s)
  tab = open_page()
  start_challenge(tab, 6)
  six = to_stack(tab)
  use_tool(tab, "Cover", ["A1", "B2"])
  for button in ["Gale", "Close-up"] { tab.click(button) }
  use_tool(tab, "Motor", ["C2"])
  expect heading(tab) == "The motors took over."

  tab.click("Try again")
  expect six.size == 6 and to_stack(tab) == six and moves(tab) == "0 moves"
  expect gauges(tab)[2..] == ["18 of 18", "0 of 18"]
  expect_pressed(tab, ["Still", "Tune"])
  expect_not_pressed(tab, ["Close-up"])

  tab.click("Undo")
  expect heading(tab) == "The motors took over." and gauges(tab)[2..] == ["16 of 18", "1 of 18"]
  expect_pressed(tab, ["Still", "Tune"])
  expect_not_pressed(tab, ["Close-up"])

  tab.click("Undo")
  expect advice(tab).starts_with("6 spots to stack.") and moves(tab) == "0 moves"
  expect gauges(tab)[2..] == ["16 of 18", "0 of 18"]
}

test "each repeat of a held nudge key is a move and an action" {
  tab = open_page()
  start_challenge(tab, 3)
  tab.click("Fine")
  noted = height(tab)
  tab.key_down("pageup")
  for _ in 0..4 { tab.key_repeat("pageup") }
  tab.key_up("pageup")
  expect moves(tab) == "5 moves" and height(tab) == noted + 250
  tab.click("Undo")
  expect moves(tab) == "4 moves" and height(tab) == noted + 200
}

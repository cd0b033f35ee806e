import test_tabs { BrowserTab, css, wait }
import ./helpers {
  advice, chosen, drag_by_keys, expect_not_pressed, expect_pressed, gauges, heading, marker_at,
  mirror_at, moves, nudge, open_page, point_at_mirror, put_finger, segment, slide_finger,
  start_challenge, switch_motors_off, tilt, to_stack, try_experiment, use_tool,
}
import ./layout { Place }
import ./player { Player, number_in }

with test_tabs

test "First light is won by stacking the spots, and then leveling from the hub outward" {
  set_time_limit(480s)
  (size, uses_keys) = each((18, false), (6, false), (3, true))
  tab = open_page()
  var player = Player { tab, uses_keys }
  for button in ["Gale", "Close-up", "Cover", "Cover all", "First light with {size} segments"] {
    player.press(button)
  }

  expect_pressed(tab, ["Still", "Tune"])
  expect_not_pressed(tab, ["Close-up"])
  expect tab.is_focused(segment("A1"))
  expect gauges(tab)[2..] == ["18 of 18", "0 of 18"] and to_stack(tab).size == size
  expect heading(tab) == "Stack" and advice(tab).starts_with("{size} spots to stack.")
  player.win()

  wait(15s)
  expect number_in(gauges(tab)[0].replace("%", "")) >= 90
  expect number_in(gauges(tab)[1].replace(" nm", "")) <= 200
  result = advice(tab)
  for button in ["Shake the frame", "Raise", "Motor", "All on"] { player.press(button) }
  wait(1s)
  expect heading(tab) == "First light!" and advice(tab) == result and to_stack(tab) == []
  player.press("Try again")
  expect heading(tab) == "Stack" and moves(tab) == "0 moves" and to_stack(tab).size == size
}

test "it isn't won by covering what's wrong, a whole wave out, or with a cover left on" {
  set_time_limit(240s)
  tab = open_page()
  var player = Player { tab }
  start_challenge(tab, 3)
  three = to_stack(tab)
  use_tool(tab, "Cover", three)
  wait(12s)
  expect gauges(tab)[0] == "100%" and heading(tab) == "Stack"

  tab.click("Tune")
  for label in three { player.stack(label) }
  for label in three[..2] { player.level(label) }
  player.level(three[2], above: 1000)
  tab.click("Cover")
  tab.click("Uncover all")
  wait(1s)
  expect number_in(gauges(tab)[0].replace("%", "")) > 90 and heading(tab) == "Phase"
  expect advice(tab)
    == "Level each segment with Raise and Lower, working outward from the hub. "
      + "Get Sharpness to at least 90%, and Largest step to at most 200 nm."

  use_tool(tab, "Cover", three[2..])
  tab.click("Tune")
  player.level(three[2])
  wait(1s)
  expect heading(tab) == "Phase" and advice(tab).ends_with("Uncover them all to finish.")
  use_tool(tab, "Cover", three[2..])
  expect heading(tab) == "First light!"
}

test "a motor ends it unwon, and Try again brings back the same spots" {
  set_time_limit(240s)
  tab = open_page()
  tab.click("Names")
  start_challenge(tab, 6)
  wait(20s)
  six = to_stack(tab)
  spots = six.map(label => marker_at(tab, label))
  expect tab.texts(css(".marker")) == six
  tab.click(segment(six[0]))
  nudge(tab, "Left", times: 3)
  expect moves(tab) == "3 moves"
  use_tool(tab, "Motor", ["C2", "C2"])
  expect heading(tab) == "The motors took over." and to_stack(tab) == []

  tab.click("All on")
  wait(15s)
  expect gauges(tab)[0] == "100%"
  tab.click("All off")
  wait(1s)
  expect heading(tab) == "The motors took over."

  tab.click("Try again")
  wait(20s)
  expect to_stack(tab) == six and six.map(label => marker_at(tab, label)) == spots
  expect gauges(tab)[3] == "0 of 18" and moves(tab) == "0 moves"
  tab.click("Start over")
  wait(200ms)
  expect gauges(tab)[0] == "100%" and heading(tab) == "" and not tab.is_visible("Try again")
}

test "Switch on ends it too, a new one has a new scramble, and an experiment clears it away" {
  tab = open_page()
  start_challenge(tab, 18)
  first = tilt(tab)
  wait(8s)
  tab.click("Switch on")
  expect heading(tab) == "The motors took over."
  start_challenge(tab, 18)
  expect heading(tab) == "Stack" and tilt(tab) != first
  try_experiment(tab, "Eighteen stars")
  expect heading(tab) == "" and to_stack(tab) == []
}

test "only a drag of a hexagon, or a nudge that does something, is a move" {
  tab = open_page()
  start_challenge(tab, 3)
  use_tool(tab, "Flick", ["B2"])
  point_at_mirror(tab, 2.76, 0.0)
  tab.pointer_down()
  point_at_mirror(tab, 2.0, 0.0)
  tab.pointer_up()
  use_tool(tab, "Cover", ["B2"])
  for button in ["Shake the frame", "Gale"] { tab.click(button) }
  switch_motors_off(tab)
  use_tool(tab, "Tune", ["B2"])
  expect moves(tab) == "0 moves"

  tab.click("Try again")
  put_finger(tab, 1, 0.0, 1.0)
  for x in [0.3, 0.6] { slide_finger(tab, 1, x, 1.0) }
  tab.click("Raise")
  tab.finger_up()
  expect moves(tab) == "1 move" and chosen(tab) == "A4"
  drag_by_keys(tab, "B3", "left", 3)
  tab.key_up("shift")
  expect moves(tab) == "2 moves"

  // No mount starts more than 1,500 nm from level, so these reach the stop.
  nudge(tab, "Raise", times: 19)
  at_stop = moves(tab)
  nudge(tab, "Raise")
  expect moves(tab) == at_stop and at_stop != "2 moves"
}

test "starting lets go of a hexagon, and it isn't won while one is held" {
  set_time_limit(120s)
  tab = open_page()
  var player = Player { tab }
  put_finger(tab, 1, 0.0, 1.0)
  slide_finger(tab, 1, 1.0, 1.0)
  start_challenge(tab, 3)
  slide_finger(tab, 1, 1.2, 1.0)
  wait(1s)
  tab.finger_up()
  three = to_stack(tab)
  expect three.size == 3 and moves(tab) == "0 moves"

  // The finger comes back to where it began, so it holds the hexagon in line.
  held = Place.all.first_where(place => not three.has(place.label)) else panic("none is in line")
  put_finger(tab, 1, held.center().x, held.center().y)
  for x in [0.3, 0.0] { slide_finger(tab, 1, held.center().x + x, held.center().y) }
  for label in three { player.stack(label) }
  for label in three { player.level(label) }
  wait(1s)
  expect heading(tab) == "Phase"
  tab.finger_up()
  wait(200ms)
  expect advice(tab) == "You lined the mirror up by hand, in {player.moves + 1} moves."
}

test "the hexagons that are still to stack have a blue ring, with any tool" {
  set_time_limit(120s)
  tab = open_page()
  var player = Player { tab }
  start_challenge(tab, 3)
  three = to_stack(tab)
  for label in three[..2] { player.stack(label) }
  tab.click("Flick")
  wait(5s)

  // A hexagon leans by up to 0.12, so a line across its middle is sure to meet the ring.
  ringed = Place.all.filter(place => {
    List.filled_by(7, i => place.center().x + 0.05 * F64(i)).any(x => {
      color = mirror_at(tab, x, place.center().y)
      color.b > 240 and color.r < 80
    })
  })

  expect ringed.map(place => "{place.label}") == three[2..] and to_stack(tab) == three[2..]
  expect advice(tab).starts_with("1 spot to stack.")
}

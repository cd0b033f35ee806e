// A player of First light, for the tests that need a game played through.
import test_tabs { BrowserTab }
import ./helpers { advice, edges, heading, segment, tilt, to_stack }
import ./layout { Place }

pub fn number_in(word: Str) -> Int {
  word.replace(",", "").replace("−", "-").to_int() else panic("{word} isn't a number")
}

// The chosen segment's height at its first edge, which is against the hub or the inner ring.
pub fn height(tab: BrowserTab) -> Int { number_in(edges(tab)[0].words().list()[1]) }

// Someone who goes only by what the page shows, and keeps their own count of moves until they win.
pub data Player { tab: BrowserTab, uses_keys: Bool = false, moves: Int = 0 }

table key_for(button: Str) -> Str? {
  "Left"  => "left"
  "Right" => "right"
  "Up"    => "up"
  "Down"  => "down"
  "Raise" => "pageup"
  "Lower" => "pagedown"
  else    => none
}

// By keyboard, it nudges with the shortcuts, and tabs its way to any other control.
pub fn Player.press(self, target: Str) {
  if not @uses_keys { return @tab.click(target) }
  if key_for(target) is some(key) { return @tab.press(key) }
  for _ in 0..60 {
    if @tab.is_focused(target) { return @tab.press("enter") }
    @tab.press("tab")
  }

  panic("Tab never reaches {target}")
}

fn Player.has_won(self) -> Bool { heading(@tab) == "First light!" }

fn Player.nudge(edit self, way: Str) {
  if not @has_won() { @moves += 1 }
  @press(way)
}

// The way to nudge a reading, and how many Fine nudges bring it within 25 nm of zero.
fn toward_zero(reading: Int, less: Str, more: Str) -> (Text, Int) {
  (if reading > 0 { less } else { more }, (reading.abs() + 25) / 50)
}

// Nudges with `less` if the reading is above zero, and with `more` if it's below.
fn Player.cancel_out(edit self, reading: Int, less: Str, more: Str) {
  (way, fine_steps) = toward_zero(reading, less, more)
  for (stride, count) in [("Coarse", fine_steps / 10), ("Fine", fine_steps % 10)] {
    if count > 0 and @tab.attribute(stride, "aria-pressed") == "false" {
      if @uses_keys { @tab.press("x") } else { @tab.click(stride) }
    }

    for _ in 0..count { @nudge(way) }
  }
}

pub fn Player.stack(edit self, label: Str) {
  @press(segment(label))
  for reading in tilt(@tab) {
    words = reading.words().list()
    size = number_in(words[0])
    match words[1] {
      "left" => @cancel_out(-size, "Left", "Right")
      "right" => @cancel_out(size, "Left", "Right")
      "up" => @cancel_out(-size, "Up", "Down")
      "down" => @cancel_out(size, "Up", "Down")
      else => {}
    }
  }
}

fn Player.read_height(self, label: Str) -> Int {
  @press(segment(label))
  height(@tab)
}

pub fn Player.level(edit self, label: Str, above: Int = 0) {
  @cancel_out(@read_height(label) - above, "Lower", "Raise")
}

// Levels with Fine nudges alone, and stops at the one that wins, which it returns.
pub fn Player.level_until_won(edit self) -> Text {
  @press("Fine")
  for place in Place.all {
    (way, count) = toward_zero(@read_height(place.label), "Lower", "Raise")
    for _ in 0..count {
      @nudge(way)
      if @has_won() { return way }
    }
  }

  panic("it was never won")
}

pub fn Player.win(edit self) {
  for label in to_stack(@tab) { @stack(label) }
  expect heading(@tab) == "Phase"
  for place in Place.all { @level(place.label) }
  expect @has_won()
  expect advice(@tab) == "You lined the mirror up by hand, in {@moves} moves."
}

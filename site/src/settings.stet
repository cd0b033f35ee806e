// How the player has chosen to watch.
import ./camera { Lens }
import ./wind { Wind }

// Nothing moves by itself for someone who has asked for less motion.
pub var wind = if Window.matches_media("(prefers-reduced-motion: reduce)") {
  Wind.still
} else {
  Wind.breeze
}

pub var is_slow = false
pub var lens = Lens.wide
pub var shows_names = false

pub fn set_wind(choice: Wind) { @wind = choice }
pub fn set_lens(choice: Lens) { @lens = choice }
pub fn toggle_slow() { @is_slow = not @is_slow }

pub fn toggle_lens() {
  @lens = if @lens == :wide { :close } else { :wide }
}

pub fn toggle_names() { @shows_names = not @shows_names }

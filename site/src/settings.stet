// The player's choices that outlast Start over.
import ./wind { Wind }

// Nothing moves by itself for someone who has asked for less motion.
pub var wind = if Window.matches_media("(prefers-reduced-motion: reduce)") {
  Wind.still
} else {
  Wind.breeze
}

pub var is_slow = false

pub fn set_wind(choice: Wind) { @wind = choice }
pub fn toggle_slow() { @is_slow = not @is_slow }

// What a touch on the mirror does.
import ./layout { Place }
import ./telescope
import ./vector { Vector }

pub table Tool | label: Str | hint: Str {
  flick        | "Flick"    | "Tap a hexagon to flick it."
  cover        | "Cover"    | "Tap a hexagon to cover it, and again to uncover it."
  motor        | "Motor"    | "Tap a hexagon to switch its motor off, and again to switch it on."
}

pub var tool = Tool.flick

pub fn choose(choice: Tool) { @tool = choice }

// `offset` is where the tap landed, from the segment's center.
pub fn tap(place: Place, offset: Vector) {
  match @tool {
    :flick => telescope.flick(place, offset)
    :cover => telescope.toggle_cover(place)
    :motor => telescope.toggle_motor(place)
  }
}

// What a touch on the mirror does. Each finger has a grip of its own. Points are in widths of a
// segment from the hub, except that one `on_screen` is in pixels from the window's corner.
import ./chimes
import ./frame { Frame }
import ./layout { Place }
import ./mirror { Mirror, is_unmoved }
import ./outline
import ./past { is_recorded, is_recorded_if }
import ./segment { travel }
import ./telescope
import ./tuner
import ./vector { Vector }

pub table Tool | label: Str | hint: Str {
  flick        | "Flick"    | "Tap a hexagon to flick it, or drag it and let go."
  cover        | "Cover"    | "Tap a hexagon to cover or uncover it."
  motor        | "Motor"    | "Tap a hexagon to switch its motor."
  tune         | "Tune"     | "Tap a hexagon to choose it, and then nudge it."
}

// A press is still a tap while it's within either of these of where it began. The second is in
// pixels, with a little over because a browser rounds where a finger is.
const tap_slack = 0.14
const tap_slack_on_screen = 10.0 + 1e-3

// A press this far outside the frame's ring is still on it.
const frame_margin = 0.14

// These say what dragging by the width of a segment does.
const tilt_for_drag = 4.5
const push_for_drag = 0.6

// An arrow key adds this much to a tilt.
const tilt_for_key = 0.25

// The keyboard has a grip too, under an id that no pointer has.
pub const keyboard = -1

// Where a pointer came down. `place` is none for a press on the frame or the hub.
data Press { place: Place?, start: Vector, start_on_screen: Vector }

// A pointer's grip is a tap until it strays, and then a drag of whatever it came down on.
type Grip =
  | tap(Press)
  | hexagon_drag(place: Place, start: Vector, first_tilt: Vector)
  | frame_drag(latest: Vector)
  | keyboard_drag(place: Place)

// This is none for a grip on the frame.
fn Grip.place(self) -> Place? {
  match self {
    :tap(pressed) => pressed.place
    :hexagon_drag(place, _, _) | :keyboard_drag(place) => place
    :frame_drag(_) => none
  }
}

spec fn is_on_frame(grip: Grip?) -> Bool { grip is some(held) and held.place() is none }

// The keys of `grips` are the pointers' ids.
type Hands { tool: Tool = :flick, grips: Map<Int, Grip> = Map() }
  // Only Flick can have hold of the frame.
  claim every _, grip in @grips { @tool == :flick or grip.place() is not none }

var hands = Hands {}

pub live tool = @hands.tool

// The chosen segment is only marked while Tune is in use.
pub live being_tuned: Place? = if @tool == :tune { tuner.chosen } else { none }

// A segment is held exactly while it's being dragged.
tested claim Place.all.all(place => {
  (telescope.state.mirror.at(place).hand is not none)
    == @hands.grips.any((_, grip) => grip is not :tap(_) and grip.place() == place)
})

// The segment that a mouse is over.
var hovered: Place? = none

// The segments whose spots are picked out in the sky.
pub live in_hand = if @hands.grips.is_empty() {
  Place.all.filter(place => @hovered == place)
} else {
  @hands.grips.values().filter_map(grip => grip.place())
}

pub fn hover(point: Vector?) {
  @hovered = if point is some(at) { place_under(at) } else { none }
}

// The whole picture sways with the frame.
fn place_under(point: Vector) -> Place? {
  outline.place_showing(telescope.state.mirror, point - telescope.frame.offset)
}

pub fn choose(choice: Tool) {
  claim @hands.tool == choice
  claim identical(telescope.history, old telescope.history)
  claim identical((telescope.state, telescope.frame), old (telescope.state, telescope.frame))

  // The other tools let go of the frame, and of nothing else.
  claim every pointer: Int {
    before = (old @hands.grips).get(pointer)
    if choice != :flick and is_on_frame(before) {
      not @hands.grips.has(pointer)
    } else {
      identical(@hands.grips.get(pointer), before)
    }
  }

  if choice != :flick { @hands.grips.retain((_, grip) => grip.place() is not none) }
  @hands.tool = choice
}

// `offset` is where the tap landed, from the segment's center.
pub fn tap(place: Place, offset: Vector) {
  claim if old @hands.tool == :cover {
    identical(telescope.state.mirror, old telescope.state.mirror)
  }

  claim if old @hands.tool == :tune {
    identical(telescope.state.mirror, old telescope.state.mirror) and tuner.chosen == place
  }

  claim if old @hands.tool == :motor {
    is_unmoved(old telescope.state.mirror, telescope.state.mirror)
  }

  claim if old @hands.tool != :cover { telescope.toggle_cover never called }
  claim if old @hands.tool != :motor { telescope.toggle_motor never called }

  // It changes the one cover or motor that it's meant to, and no other.
  claim if old @hands.tool == :cover {
    every other: Place {
      telescope.state.covered.has(other)
        == ((old telescope.state.covered).has(other) != (other == place))
    }
  }

  claim if old @hands.tool == :motor {
    every other: Place {
      telescope.state.mirror.at(other).is_motor_on
        == ((old telescope.state.mirror).at(other).is_motor_on != (other == place))
    }
  }

  match @hands.tool {
    :flick => {
      telescope.flick(place, offset)
      chimes.ring(place)
    }
    :cover => telescope.toggle_cover(place)
    :motor => telescope.toggle_motor(place)
    :tune => tuner.choose(place)
  }
}

pub fn press(pointer: Int, point: Vector, on_screen: Vector) {
  claim is_unmoved(old telescope.state.mirror, telescope.state.mirror) and Frame.shove never called

  cancel(pointer)
  if point.length() > layout.frame_radius + frame_margin { return }
  place = place_under(point)
  if place is none and @hands.tool != :flick { return }
  if place is some(wanted) and is_taken(wanted, pointer) { return }
  @hands.grips[pointer] = :tap(Press { place, start: point, start_on_screen: on_screen })
}

fn is_taken(place: Place, pointer: Int) -> Bool {
  @hands.grips.any((other, grip) => other != pointer and grip.place() == place)
}

// Drags a segment one step from the keyboard, which keeps hold of it until `lift` or `cancel`.
pub fn steer(place: Place, direction: Vector) {
  claim is_unmoved(old telescope.state.mirror, telescope.state.mirror)

  // Only the first step of a drag is an action.
  spec begins = (old telescope.state.mirror).at(place).hand is none
    and not (old @hands.grips).any((other, grip) => other != keyboard and grip.place() == place)
  claim is_recorded_if(begins, old telescope.history, telescope.history, old telescope.state)

  if is_taken(place, keyboard) { return }
  hand = telescope.state.mirror.at(place).hand
  if hand is none { begin_drag(keyboard, :keyboard_drag(place)) }
  from = hand else telescope.state.mirror.at(place).pose.tilt
  telescope.hold(place, (from + direction * tilt_for_key).limited_to(travel))
}

pub fn move(pointer: Int, point: Vector, on_screen: Vector) {
  // Only dragging the frame with Flick knocks anything or sways it. A hand on a segment does its
  // work as time passes.
  claim if old @hands.tool != :flick or not is_on_frame((old @hands.grips).get(pointer)) {
    is_unmoved(old telescope.state.mirror, telescope.state.mirror) and Frame.shove never called
  }

  // A pointer that holds nothing can't pick anything up on its way.
  claim @hands.grips.has(pointer) == (old @hands.grips).has(pointer)

  // A whole drag is one action, from the move that begins it. The figures are spelled out, so that
  // a slip in a constant can't change this too.
  spec begins = (old @hands.grips).get(pointer) is some(:tap(pressed))
    and not ((point - pressed.start).length() <= 0.14)
    and not ((on_screen - pressed.start_on_screen).length() <= 10.0 + 1e-3)
  claim is_recorded_if(begins, old telescope.history, telescope.history, old telescope.state)
  claim if begins {
    @hands.grips.get(pointer) is some(:hexagon_drag(_, _, _) | :frame_drag(_))
  }

  // Until then it's a tap. It costs no move, takes hold of nothing, and stays where it began.
  claim if not begins and (old @hands.grips).get(pointer) is some(:tap(_)) {
    identical(
      (@hands, telescope.state, telescope.frame),
      old (@hands, telescope.state, telescope.frame),
    )
  }

  if @hands.grips.get(pointer) is some(:tap(pressed)) {
    if pressed.is_still_tap(point, on_screen) { return }
    begin_drag(pointer, drag_from(pressed))
  }

  follow(pointer, point)
}

fn Press.is_still_tap(self, point: Vector, on_screen: Vector) -> Bool {
  (point - @start).length() <= tap_slack
    or (on_screen - @start_on_screen).length() <= tap_slack_on_screen
}

fn drag_from(pressed: Press) -> Grip {
  place = pressed.place else return :frame_drag(pressed.start)
  :hexagon_drag(place, pressed.start, telescope.state.mirror.at(place).pose.tilt)
}

// Every drag begins here. It's one action, and a hexagon's is a move too.
fn begin_drag(pointer: Int, drag: Grip) {
  proved require @hands.tool == :flick or drag.place() is not none
  claim identical(@hands.grips.get(pointer), some(drag))
  claim is_recorded(old telescope.history, telescope.history, old telescope.state)
  claim is_unmoved(old telescope.state.mirror, telescope.state.mirror)
  claim if (old @hands.grips).get(pointer) is not some(:keyboard_drag(_)) {
    identical(telescope.state.mirror, old telescope.state.mirror)
  }

  telescope.remember()
  if drag.place() is some(place) {
    telescope.count_move()
    if @hands.tool == :tune { tuner.choose(place) }
  }

  // This spares the prover a long search.
  prove identical((@hands, telescope.state.mirror), old (@hands, telescope.state.mirror))

  // The keyboard may still have hold of another hexagon.
  if @hands.grips.get(pointer) is some(:keyboard_drag(_)) { cancel(pointer) }
  @hands.grips[pointer] = drag
}

// Makes whatever a pointer is dragging go with it.
fn follow(pointer: Int, point: Vector) {
  claim identical(telescope.history, old telescope.history)
  claim if (old @hands.grips).get(pointer) is some(:frame_drag(_)) {
    @hands.grips.get(pointer) is some(:frame_drag(_))
  } else {
    identical(@hands, old @hands)
      and is_unmoved(old telescope.state.mirror, telescope.state.mirror)
      and Frame.shove never called
  }

  grip = @hands.grips.get(pointer) else return
  match grip {
    :hexagon_drag(place, start, first_tilt) => {
      telescope.hold(place, (first_tilt + (point - start) * tilt_for_drag).limited_to(travel))
      prove identical(@hands, old @hands)
    }
    :frame_drag(latest) => {
      telescope.shove(((point - latest) * push_for_drag).limited_to(1.0))
      @hands.grips[pointer] = :frame_drag(point)
    }
    :tap(_) | :keyboard_drag(_) => {}
  }
}

pub fn lift(pointer: Int) {
  // With any tool but Flick, nothing is knocked, swayed or jangled, wherever the press was. Nor is
  // it with Flick, if the pointer holds nothing.
  claim if old @hands.tool != :flick or not (old @hands.grips).has(pointer) {
    Mirror.knock never called and Frame.shove never called and chimes.jangle never called
  }

  grip = @hands.grips.get(pointer) else return

  // This spares the prover a long search.
  prove is_on_frame(@hands.grips.get(pointer)) == (grip.place() is none)
  cancel(pointer)
  match grip {
    :tap(pressed) => if pressed.place is some(place) {
      tap(place, pressed.start - place.center())
    } else {
      telescope.shake()
    }
    :hexagon_drag(place, _, _) | :keyboard_drag(place) => chimes.ring(place)
    :frame_drag(_) => chimes.jangle()
  }
}

// Lets go without tapping.
pub fn cancel(pointer: Int) {
  claim identical(telescope.history, old telescope.history)
  claim is_unmoved(old telescope.state.mirror, telescope.state.mirror)
  claim @hands.tool == old @hands.tool
  claim if (old @hands.grips).get(pointer) is some(held) and held.place() is some(released) {
    telescope.state.mirror.at(released).hand is none
  }

  grip = @hands.grips.swap_remove(pointer) else return
  if grip.place() is some(place) { telescope.hold(place, none) }
}

pub fn cancel_all() {
  claim identical(telescope.history, old telescope.history) and @hands.tool == old @hands.tool

  for pointer in @hands.grips.keys() {
    invariant identical(telescope.history, old telescope.history) and @hands.tool == old @hands.tool

    cancel(pointer)
  }
}

// A button that's let go in another window may never be reported.
task let_go_on_blur {
  loop {
    await Window.wait_for(["blur"])
    cancel_all()
  }
}

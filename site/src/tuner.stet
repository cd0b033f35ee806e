// What the Tune tool is set to.
import ./layout { Place }
import ./mirror { is_nudged }
import ./nudges { Stride, Way }
import ./telescope

pub var chosen = Place.a1
pub var stride = Stride.coarse

pub fn choose(place: Place) { @chosen = place }
pub fn set_stride(choice: Stride) { @stride = choice }

pub fn nudge(way: Way) {
  // It moves only the chosen segment, by exactly its step or not at all.
  claim is_nudged(
    old telescope.state.mirror,
    telescope.state.mirror,
    old @chosen,
    nudges.step(way, old @stride),
  )

  telescope.nudge(@chosen, nudges.step(way, @stride))
}

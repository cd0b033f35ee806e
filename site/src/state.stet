// All that an action can change, and that Undo puts back.
import ./challenge { Challenge }
import ./layout { Place }
import ./mirror { Mirror }

pub data State {
  mirror: Mirror,
  covered: Set<Place> = Set(),
  // This stays, with its result, after it has ended.
  first_light: Challenge? = none,
}

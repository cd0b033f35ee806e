// What Undo can go back to.
import extra/undo { History }
import ./mirror { Mirror, is_put_back }
import ./state { State }

const most_steps = 100

// History gives a step back only in exchange for one to redo. There's no redo, so any will do.
const stand_in = State { mirror: Mirror() }

pub type Past { steps: History<State> = History.new(max_steps: most_steps) }
  claim @steps.max_steps == 100

pub fn Past.new() -> Past {
  claim result.last() is none

  Past {}
}

pub fn Past.can_undo(self) -> Bool {
  claim result == (@last() is not none)

  @steps.can_undo()
}

pub fn Past.record(edit self, take before: State) {
  claim identical(@last(), some(before))

  @steps.record(before)
}

// Forgets the last action, and returns the state from before it, at rest.
pub fn Past.take_back(edit self) -> State? {
  claim (result is none) == ((old self).last() is none)
  claim if result is none { identical(self, old self) }
  claim if (old self).last() is some(before) and result is some(after) {
    is_restored(before, after)
  }

  var before = stand_in
  if not @steps.undo(edit before) { return none }
  State { ..before, mirror: before.mirror.at_rest() }
}

// There's just one more step, which leads back to `before`.
pub spec fn is_recorded(was: Past, now: Past, before: State) -> Bool {
  identical(now, was.with_step(before))
}

pub spec fn is_recorded_if(is_action: Bool, was: Past, now: Past, before: State) -> Bool {
  if is_action { is_recorded(was, now, before) } else { identical(now, was) }
}

// The challenge and the mounts come back together, so it keeps none of a motor's later work.
pub spec fn is_restored(before: State, after: State) -> Bool {
  is_put_back(before.mirror, after.mirror)
    and identical(after.covered, before.covered)
    and identical(after.first_light, before.first_light)
}

// An action that's undone leaves the one before it to be undone next.
pub proof fn undo_goes_further_back(past: Past, before: State) {
  claim identical(past.with_step(before).without_step().last(), past.last())
}

// These three let a claim speak of the steps, which extra/undo keeps to itself.
pub fn Past.last(self) -> State? {
  var steps = copy @steps
  var before = stand_in
  if steps.undo(edit before) { before } else { none }
}

fn Past.with_step(take self, before: State) -> Past {
  @record(before)
  self
}

pub fn Past.without_step(take self) -> Past {
  _ = @take_back()
  self
}

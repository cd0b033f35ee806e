// What Undo can go back to.
import extra/undo { History }
import ./challenge { Challenge }
import ./layout { Place }
import ./mirror { Mirror }

const most_steps = 100

// All that an action can change, and that Undo puts back.
pub data Snapshot { mirror: Mirror, covered: Set<Place>, first_light: Challenge? }

// `was_aided` is the past's `is_aided`, when this was recorded.
data Step { before: Snapshot, was_aided: Bool }

pub type Past {
  steps: History<Step> = History.new(max_steps: most_steps),
  // Whether a motor has been on since the last of these steps, in something that was then undone.
  pub readonly is_aided: Bool = false,
}

pub fn Past.new() -> Past { Past {} }

pub fn Past.can_undo(self) -> Bool { @steps.can_undo() }

pub fn Past.record(edit self, take before: Snapshot) {
  @steps.record(Step { before, was_aided: @is_aided })
  @is_aided = false
}

// Forgets the last action, and returns what's to take the place of `now`.
pub fn Past.take_back(edit self, now: Snapshot) -> Snapshot? {
  var step = Step { before: now, was_aided: false }
  if not @steps.undo(edit step) { return none }

  // First light is never won if a motor has been on since the scramble, even one that's undone.
  is_aided = @is_aided or Place.all.any(place => now.mirror.at(place).is_motor_on)
  @is_aided = is_aided or step.was_aided
  Snapshot { mirror, covered, first_light } = step.before
  Snapshot {
    mirror: mirror.at_rest(),
    covered,
    first_light: if is_aided { first_light.map(it => it.after_motors()) } else { first_light },
  }
}

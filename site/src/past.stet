// What Undo can go back to.
import extra/undo { History }
import ./challenge { Challenge }
import ./layout { Place }
import ./mirror { Mirror }

const most_steps = 100

// All that an action can change, and that Undo puts back.
pub data Snapshot { mirror: Mirror, covered: Set<Place>, first_light: Challenge? }

// `motor_uses` is the past's own count, when this was recorded.
data Step { before: Snapshot, motor_uses: Int }

pub type Past {
  steps: History<Step> = History.new(max_steps: most_steps),
  // How many actions and Undos have found a motor on. Nothing else changes a switch, so this can't
  // miss one. Undo doesn't take it back.
  motor_uses: Int = 0,
}

pub fn Past.new() -> Past { Past {} }

pub fn Past.can_undo(self) -> Bool { @steps.can_undo() }

pub fn Past.record(edit self, take before: Snapshot) {
  @note_motors(before.mirror)
  @steps.record(Step { before, motor_uses: @motor_uses })
}

// Forgets the last action, and returns what's to take the place of `now`.
pub fn Past.take_back(edit self, now: Snapshot) -> Snapshot? {
  var step = Step { before: now, motor_uses: @motor_uses }
  if not @steps.undo(edit step) { return none }
  @note_motors(now.mirror)

  // First light is never won if a motor has been on since the scramble, even one that's undone.
  Snapshot { mirror, covered, first_light } = step.before
  is_unaided = step.motor_uses == @motor_uses
  Snapshot {
    mirror: mirror.at_rest(),
    covered,
    first_light: if is_unaided { first_light } else { first_light.map(it => it.after_motors()) },
  }
}

fn Past.note_motors(edit self, mirror: Mirror) {
  if mirror.has_motor_on() { @motor_uses += 1 }
}

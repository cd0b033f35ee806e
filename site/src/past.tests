import ./challenge { Challenge, Outcome }
import ./pose { Pose }
import ./segment { Knock }
import ./ticks
import ./vector { Vector }
import ./layout { Place }

// A challenge in play, in which every mount is raised by `height`.
fn scrambled(height: F64) -> State {
  attempt = Challenge(List.filled(Place.all.size, Pose { piston: height }))
  State { mirror: attempt.scrambled_mirror(), first_light: attempt }
}

fn outcome(state: State?) -> Outcome? { (try state).first_light?.outcome }

test "a segment that was swinging or held comes back at rest on its mount" {
  var before = scrambled(1.0), past = Past()
  before.mirror.knock(:b2, Knock { kick: Pose { piston: 9.0 } })
  before.mirror.hold(:a1, Vector { x: 3.0 })
  before.mirror.switch_motor(:c4, true)
  before.mirror.tick(List.filled(Place.all.size, Pose {}), ticks.longest_tick)
  before.covered.add(:c6)
  past.record(before)

  back = past.take_back() else panic("there's nothing to undo")
  expect back.mirror.mounts() == before.mirror.mounts() and back.covered == before.covered
  for place in Place.all {
    segment = back.mirror.at(place)
    expect segment.pose == segment.mount and segment.speed == Pose {} and segment.hand is none
    expect segment.is_motor_on == (place == :c4)
  }
}

test "it goes back through the last hundred actions, and no further" {
  count = each(0, 1, 99, 100, 101, 250)
  var past = Past()
  for i in 0..count { past.record(scrambled(F64(i) / 100.0)) }
  for i in reverse max(count - 100, 0)..count {
    expect past.can_undo()
    back = past.take_back() else panic("there's nothing to undo")
    expect back.mirror.at(:a1).mount.piston == F64(i) / 100.0
  }

  expect not past.can_undo() and past.take_back() is none
}

test "a win comes back as a win" {
  var won = scrambled(0.0), past = Past()
  if edit won.first_light is some(attempt) { attempt.judge(won.mirror, won.covered) }
  past.record(won)
  expect outcome(past.take_back()) == :won
}

type Action = start | nudge | switch(Bool) | cover | start_over
type Choice = act(Action) | undo

fn fresh() -> State { State { mirror: Mirror() } }

// A tick follows each action, so any motor that's on gets some work done. Two nudges win.
fn act(edit now: State, action: Action) {
  match action {
    :start => now = scrambled(0.25)
    :nudge => {
      for place in Place.all { _ = now.mirror.nudge(place, Pose { piston: -0.04 }) }
      if edit now.first_light is some(attempt) { attempt.count_move() }
    }
    :switch(is_on) => now.mirror.switch_motor(:a1, is_on)
    :cover => now.covered.add(:c6)
    :start_over => now = fresh()
  }

  // Undo stills any swing, so the model mustn't carry one on.
  now.mirror = now.mirror.at_rest()
  now.mirror.tick(List.filled(Place.all.size, Pose {}), ticks.longest_tick)
  if edit now.first_light is some(attempt) { attempt.judge(now.mirror, now.covered) }
}

fn mounts_and_switches(state: State) -> List<(Pose, Bool)> {
  Place.all.map(place => (state.mirror.at(place).mount, state.mirror.at(place).is_motor_on))
}

// The model has no Undo. It plays the actions that still stand, from a fresh page.
test "it's as if the actions that were undone had never been made" (choices: List<Choice>) {
  var past = Past(), now = fresh(), standing = List<Action>()
  for choice in choices[..min(choices.size, 100)] {
    if choice is :act(action) {
      past.record(now)
      standing.push(action)
      act(edit now, action)
      continue
    }

    expect past.can_undo() == (standing.pop() is not none)
    now = past.take_back() else continue
    var replayed = fresh()
    for action in standing { act(edit replayed, action) }
    expect now.first_light == replayed.first_light and now.covered == replayed.covered
    expect mounts_and_switches(now) == mounts_and_switches(replayed)

    // Whatever was undone, it's in play only if no switch that stands has let a motor help.
    if outcome(now) == :playing {
      scramble = standing.find_last_where(action => action == :start) else panic("none began")
      expect not standing[scramble..].has(:switch(true))
    }
  }
}

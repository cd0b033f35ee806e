import ./challenge { Outcome }
import ./pose { Pose }
import ./segment { Knock }
import ./ticks
import ./vector { Vector }

// A challenge in play, in which every mount is raised by `height`.
fn scrambled(height: F64) -> Snapshot {
  attempt = Challenge(List.filled(Place.all.size, Pose { piston: height }))
  Snapshot { mirror: attempt.first_mirror(), covered: Set(), first_light: attempt }
}

fn outcome(snapshot: Snapshot?) -> Outcome? { (try snapshot).first_light?.outcome }

test "a segment that was swinging or held comes back at rest on its mount" {
  var before = scrambled(1.0), past = Past()
  before.mirror.knock(:b2, Knock { kick: Pose { piston: 9.0 } })
  before.mirror.hold(:a1, Vector { x: 3.0 })
  before.mirror.switch_motor(:c4, true)
  before.mirror.tick(List.filled(Place.all.size, Pose {}), ticks.longest_tick)
  before.covered.add(:c6)
  past.record(before)

  back = past.take_back(scrambled(2.0)) else panic("there's nothing to undo")
  expect back.mirror.seats() == before.mirror.seats() and back.covered == before.covered
  for place in Place.all {
    segment = back.mirror.at(place)
    expect segment.pose == segment.seat and segment.speed == Pose {} and segment.hand is none
    expect segment.is_motor_on == (place == :c4)
  }
}

test "it goes back through the last hundred actions, and no further" {
  count = each(0, 1, 99, 100, 101, 250)
  var past = Past(), now = scrambled(0.0)
  for i in 0..count { past.record(scrambled(F64(i) / 100.0)) }
  for i in reverse max(count - 100, 0)..count {
    expect past.can_undo()
    now = past.take_back(now) else panic("there's nothing to undo")
    expect now.mirror.at(:a1).seat.piston == F64(i) / 100.0
  }

  expect not past.can_undo() and past.take_back(now) is none
}

test "a win comes back as a win, though a motor has been on since" {
  var won = scrambled(0.0), past = Past()
  if edit won.first_light is some(attempt) { attempt.judge(won.mirror, won.covered) }
  past.record(won)
  expect outcome(past.take_back(Snapshot { ..won, mirror: Mirror() })) == :won
}

type Choice = start | nudge | switch(Bool) | start_over | undo

// The model numbers each scramble, and keeps a set of those that a motor has been on since.
test "a challenge comes back in play exactly if no motor has been on since its scramble" (
  choices: List<Choice>,
) {
  fresh = Snapshot { mirror: Mirror(), covered: Set(), first_light: none }
  var past = Past(), now = fresh
  var started = 0, current: Int? = none, earlier = List<Int?>(), aided = Set<Int>()
  for choice in choices[..min(choices.size, 100)] {
    if choice != :undo {
      past.record(now)
      earlier.push(current)
    }

    match choice {
      :start => {
        now = scrambled(1.0)
        started += 1
        current = started
      }
      :nudge => _ = now.mirror.nudge(:a1, Pose { piston: 0.05 })
      :switch(is_on) => now.mirror.switch_motor(:b3, is_on)
      :start_over => {
        now = fresh
        current = none
      }
      :undo => {
        expect past.can_undo() == not earlier.is_empty()
        now = past.take_back(now) else continue
        current = earlier.pop() else panic("the model has nothing to undo")
      }
    }

    if choice is :switch(_) and edit now.first_light is some(attempt) {
      attempt.judge(now.mirror, now.covered)
    }

    if Place.all.any(place => now.mirror.at(place).is_motor_on) {
      for number in 1..=started { aided.add(number) }
    }

    expect outcome(now)
      == current.map(number => if aided.has(number) { Outcome.taken_over } else { Outcome.playing })
  }
}

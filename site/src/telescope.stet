// The page's telescope, and all that a player can do to it.
import random
import ./beams { reflect }
import ./knocks
import ./layout { Place, segment_count }
import ./mirror { Mirror }
import ./pose { Pose }
import ./segment { tick_seconds }

// A hidden tab gets no frames, so a longer gap between two counts as this many seconds.
const longest_frame = 0.1

pub var mirror = Mirror()
pub var covered = Set<Place>()

var rng = random.new(Random.below(1_000_000_000))

pub live beams = reflect(@mirror.poses(), @covered)

task keep_time {
  var last_frame = await Window.next_frame(), seconds_owed = 0.0
  loop {
    now = await Window.next_frame()
    seconds_owed += min((now - last_frame) / 1000.0, longest_frame)
    last_frame = now
    while seconds_owed >= tick_seconds {
      @mirror.tick(List.filled(segment_count, Pose {}))
      seconds_owed -= tick_seconds
    }
  }
}

pub fn shake() {
  push = knocks.random_direction(edit @rng)
  knocks.shake(edit @mirror, push, edit @rng)
}

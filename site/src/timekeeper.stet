// Lets time pass for the telescope. This has a file of its own so that it can't assign to the
// telescope's vars, and go round the claims on a tick.
import ./settings
import ./telescope
import ./ticks

// A hidden tab gets no frames, so a longer gap between two counts as this many seconds.
const longest_frame = 0.1

const slowdown = 5.0

task keep_time {
  var last_frame = await Window.next_frame(), time = 0.0
  loop {
    now = await Window.next_frame()
    seconds = min((now - last_frame) / 1000.0, longest_frame)
    last_frame = now
    for tick in ticks.split(if settings.is_slow { seconds / slowdown } else { seconds }) {
      telescope.tick(time, tick)
      time += tick
    }
  }
}

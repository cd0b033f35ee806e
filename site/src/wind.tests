import ./beams { reflect }
import ./report { Condition, Report }
import ./ticks

// What the gauges say, twice a second from the fifth second to the sixtieth.
fn conditions_in(wind: Wind) -> List<Condition> {
  var mirror = Mirror(), time = 0.0, conditions = List<Condition>()
  for _ in 0..120 {
    for tick in ticks.split(0.5) {
      mirror.tick(wind.forces(time), tick)
      time += tick
    }

    if time > 5.0 {
      conditions.push(Report.of(mirror, reflect(mirror.poses(), Set())).condition)
    }
  }

  conditions
}

expect Wind.still.forces(1.0).all(force => force == Pose {})
expect conditions_in(:breeze).all(condition => condition == :sharp)
expect conditions_in(:gale).all(condition => condition == :dancing)

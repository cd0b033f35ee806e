// The wind that keeps the mirror trembling.
import ./layout { Place }
import ./mirror { Mirror }
import ./pose { Pose }
import ./vector { Vector }

// The numbers are how hard it lifts a segment and how hard it tips one.
pub table Wind | label: Str | lift: F64 | tip: F64 {
  still        | "Still"    | 0.0       | 0.0
  breeze       | "Breeze"   | 0.25      | 0.0
  gale         | "Gale"     | 2.0       | 15.0
}

// What it does to each segment at a time that's in seconds.
pub fn Wind.forces(self, time: F64) -> List<Pose> {
  // It can't see the mirror, so it can't blow a segment home.
  claim never uses Mirror.at
  claim never uses Mirror.poses
  claim never uses Mirror.mounts

  Place.all.map(place => {
    phase = F64(Int(place)) * 2.4
    tilt = Vector { x: gust(time + 40.0, phase * 2.0), y: gust(time * 1.15, phase * 3.0) }
    Pose { piston: gust(time * 0.75, phase) * @lift, tilt: tilt * @tip }
  })
}

// These rates are near the springs' own, and share no rhythm, so the gusts don't seem to repeat.
fn gust(time: F64, phase: F64) -> F64 {
  (2.3 * time + phase).sin() + (4.13 * time + 2.1 * phase).sin() + (5.57 * time - 1.7 * phase).sin()
}

// What the gauges say about the telescope.
import math { tau }
import ./beams { Beam }
import ./diffraction { Color, brightness_in_middle }
import ./layout { Neighbor, Place, corner_radius }
import ./mirror { Mirror }
import ./pose { Pose, nanometers_per_wave }
import ./sensors

pub type Condition = dark | held | dancing | stranded(count: Int) | gathering | unattended | sharp

pub data Report {
  // How bright the middle is, from 0 to 1, where 1 is these same beams in perfect line.
  sharpness: F64?,
  // The highest step anywhere along a shared edge, in nanometers.
  largest_step: F64,
  condition: Condition,
}

pub fn Report.of(mirror: Mirror, beams: [Beam]) -> Report {
  // The sentence never says something untrue of the motors' switches, the covers or a hand.
  claim match result.condition {
    :gathering => any place: Place { mirror.at(place).is_motor_on }
    :unattended => every place: Place { not mirror.at(place).is_motor_on }
    :stranded(count) => 1 <= count <= Place.all.count(place => not mirror.at(place).is_motor_on)
    :held => any place: Place { mirror.at(place).hand is not none }
    else => true
  }

  claim (result.condition == :dark) == beams.is_empty()

  sharpness = sharpness_of(beams)
  condition = condition_of(mirror, beams, sharpness)
  Report { sharpness, largest_step: largest_step(mirror.poses()), condition }
}

pub fn sharpness_of(beams: [Beam]) -> F64? {
  if beams.is_empty() { return none }
  total = math.sum_of(Color.all, color => brightness_in_middle(beams, color.frequency))
  total / F64(Color.all.size * beams.size * beams.size)
}

pub fn largest_step(poses: [Pose]) -> F64 {
  var largest = 0.0
  for (place, neighbor) in layout.edges {
    largest = max(largest, step_at_worse_end(poses, place, neighbor))
  }

  largest * nanometers_per_wave
}

fn step_at_worse_end(poses: [Pose], place: Place, neighbor: Neighbor) -> F64 {
  gap = sensors.read_edge(poses, place, neighbor).gap
  to_end = (neighbor.center() - place.center()).rotated(tau / 4.0) * (corner_radius / 2.0)
  max(gap.height_at(to_end).abs(), gap.height_at(-to_end).abs())
}

fn condition_of(mirror: Mirror, beams: [Beam], sharpness: F64?) -> Condition {
  share = sharpness else return :dark
  if Place.all.any(place => mirror.at(place).hand is not none) { return :held }
  if beams.any(beam => mirror.at(beam.place).swing_size() > 0.8) { return :dancing }
  if share >= 0.9 and beams.all(beam => beam.pose.tilt.length() < 0.4) { return :sharp }

  // A stranded segment matters even under a cover, since its neighbors still try to match it.
  stranded = Place.all.count(place => {
    not mirror.at(place).is_motor_on and mirror.at(place).mount.length() > 0.05
  })

  if stranded > 0 { return :stranded(stranded) }
  if Place.all.any(place => mirror.at(place).is_motor_on) { :gathering } else { :unattended }
}

pub fn Condition.sentence(self) -> Text {
  match self {
    :dark => "Every segment is covered, so no starlight gets through."
    :held => "Let go soon and it springs back. Hold on, and its mount slips."
    :dancing => "Each swinging segment throws its own copy of the star."
    :stranded(1) => "One segment is out of line, and its motor is off."
    :stranded(count) => "{count} segments are out of line, and their motors are off."
    :gathering => "The motors are comparing edges, and closing the steps."
    :unattended => "The segments are trembling, and every motor is off."
    :sharp => "The light is arriving in step."
  }
}

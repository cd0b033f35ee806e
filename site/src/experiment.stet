// Ready-made things to try.
import ./camera { Lens }
import ./layout { Place }
import ./mirror { Mirror }
import ./pose { Pose }
import ./segment { Knock }
import ./vector { Vector }

pub table Experiment | title: Str       | description: Str {
  eighteen_stars     | "Eighteen stars" | "Webb’s first pictures showed one star eighteen times. Then the motors went to work."
  two_mirrors        | "Two mirrors"    | "Two beams make stripes. Uncover a third, or try a pair that’s farther apart."
  out_of_step        | "Out of step"    | "Every spot is on target, but the steps between segments break the point into specks."
  big_dipper         | "The Big Dipper" | "Seven spots, parked with their motors off. Drag and hold a hexagon to move one."
}

// From the end of the handle to the lip of the bowl.
const dipper = [
  (Place.b6, Vector { x: -6.9, y: -0.3 }),
  (Place.c6, Vector { x: -4.5, y: -2.0 }),
  (Place.a1, Vector { x: -2.1, y: -1.5 }),
  (Place.a2, Vector { x: 0.7, y: -0.8 }),
  (Place.a3, Vector { x: 1.6, y: 1.7 }),
  (Place.b3, Vector { x: 5.7, y: 1.5 }),
  (Place.b2, Vector { x: 6.3, y: -1.7 }),
]

// The pose that a segment is left in with its motor off, or none if its motor is on.
fn Experiment.stranded_at(self, place: Place) -> Pose? {
  match self {
    :eighteen_stars => Pose { tilt: place.center() * 3.2 }
    :two_mirrors => none
    :out_of_step => Pose { piston: F64(Int(place) * Int(place) * 5 % 19) / 9.0 - 1.0 }
    :big_dipper => dipper.first_where(star => star.0 == place).map(star => Pose { tilt: star.1 })
  }
}

fn Experiment.covers(self, place: Place) -> Bool {
  match self {
    :eighteen_stars | :out_of_step => false
    :two_mirrors => place != :a3 and place != :a6
    :big_dipper => not dipper.any(star => star.0 == place)
  }
}

pub table best_lens(experiment: Experiment) -> Lens {
  :eighteen_stars or :big_dipper => :wide
  :two_mirrors or :out_of_step   => :close
}

pub fn Experiment.covered(self) -> Set<Place> { Set.of(Place.all.filter(place => @covers(place))) }

// Only the mounts are moved, so the spots swing to their new places.
pub fn Experiment.arrange(self, edit mirror: Mirror) {
  for place in Place.all {
    stranded = @stranded_at(place)
    mirror.switch_motor(place, stranded is none)
    slip = (stranded else Pose {}) - mirror.at(place).mount
    mirror.knock(place, Knock { kick: Pose {}, slip })
  }
}

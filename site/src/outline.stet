// Where each hexagon appears as it leans. The picture and the pointer both go by this.
import ./layout { Place, is_in_hexagon, place_at }
import ./mirror { Mirror }
import ./segment { Segment }
import ./vector { Vector }

// Real movements are far too small to see, so these say how much one of 1 is made to show.
const shift_for_tilt = 0.02
const growth_for_piston = 0.014

// At a scale of 1, a hexagon would touch its neighbors.
pub data Outline { center: Vector, scale: F64 }

pub fn Outline.of(segment: Segment) -> Outline {
  Outline {
    center: segment.place.center() + segment.pose.tilt * shift_for_tilt,
    scale: 0.93 + growth_for_piston * segment.pose.piston,
  }
}

fn Outline.has(self, point: Vector) -> Bool { is_in_hexagon((point - @center) / @scale) }

// The segment whose hexagon or well shows at a point. Later ones are drawn over earlier ones.
pub fn place_showing(mirror: Mirror, point: Vector) -> Place? {
  Place.all.last_where(place => Outline.of(mirror.at(place)).has(point)) else place_at(point)
}

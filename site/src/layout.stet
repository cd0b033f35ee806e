// Where the eighteen hexagons are, and which of them share an edge. They have the places and the
// names of the James Webb telescope's, in two rings round a hub that never moves.
//
// Lengths on the mirror are in widths of a segment, from one flat side to the other.
import math { tau }
import ./vector { Vector }

pub const segment_count = 18

// The distance from a hexagon's center to each of its corners.
pub const corner_radius = 1.0 / F64(3).sqrt()

// The frame is a ring round the whole mirror.
pub const frame_radius = 2.76

// The hexagons stand in five columns, and `half_row` counts down one in halves of a hexagon.
pub table Place | label: Str | column: Int | half_row: Int {
  a1            | "A1"       | 0           | -2
  a2            | "A2"       | 1           | -1
  a3            | "A3"       | 1           | 1
  a4            | "A4"       | 0           | 2
  a5            | "A5"       | -1          | 1
  a6            | "A6"       | -1          | -1
  b1            | "B1"       | 0           | -4
  c1            | "C1"       | 1           | -3
  b2            | "B2"       | 2           | -2
  c2            | "C2"       | 2           | 0
  b3            | "B3"       | 2           | 2
  c3            | "C3"       | 1           | 3
  b4            | "B4"       | 0           | 4
  c4            | "C4"       | -1          | 3
  b5            | "B5"       | -2          | 2
  c5            | "C5"       | -2          | 0
  b6            | "B6"       | -2          | -2
  c6            | "C6"       | -1          | -3
}

pub fn Place.center(self) -> Vector {
  Vector { x: F64(@column) * 1.5 * corner_radius, y: F64(@half_row) / 2.0 }
}

// A hexagon's corners, measured from its center.
pub const corners = List.filled_by(6, i => Vector.from_angle(F64(i) * tau / 6.0) * corner_radius)

// The segment whose well a point is in. A well is the fixed hexagon that the segment swings over.
pub fn place_at(point: Vector) -> Place? {
  Place.all.first_where(place => is_in_hexagon(point - place.center()))
}

// `point` is measured from the hexagon's center.
pub fn is_in_hexagon(point: Vector) -> Bool {
  point.y.abs() <= 0.5 and point.x.abs() / corner_radius + point.y.abs() <= 1.0
}

pub type Neighbor = hub | segment(Place)

pub fn Neighbor.center(self) -> Vector {
  match self {
    :hub => Vector {}
    :segment(place) => place.center()
  }
}

pub fn Neighbor.label(self) -> Str {
  match self {
    :hub => "Hub"
    :segment(place) => place.label
  }
}

const neighbors_by_place = Place.all.map(place => find_neighbors(place))

// Whatever shares an edge with this segment.
pub fn Place.neighbors(self) -> [Neighbor] {
  claim every other: Neighbor {
    result.count(neighbor => neighbor == other) == if @touches(other) { 1 } else { 0 }
  }

  neighbors_by_place[Int(self)]
}

// Two hexagons touch if one is just above the other, or half a step up or down in the next column.
pub spec fn Place.touches(self, other: Neighbor) -> Bool {
  (column, half_row) = match other {
    :hub => (0, 0)
    :segment(place) => (place.column, place.half_row)
  }

  apart = ((column - @column).abs(), (half_row - @half_row).abs())
  apart == (0, 2) or apart == (1, 1)
}

fn find_neighbors(place: Place) -> List<Neighbor> {
  hexagons = Place.all.map(other => Neighbor.segment(other)) + [Neighbor.hub]
  hexagons.filter(other => (other.center() - place.center()).length().is_near(1.0, 0.01))
}

// Each shared edge, listed once.
pub const edges = Place.all.flat_map(place => edges_owned_by(place))

// An edge between two segments belongs to the earlier one.
fn edges_owned_by(place: Place) -> List<(Place, Neighbor)> {
  owned = place.neighbors().filter(neighbor => match neighbor {
    :hub => true
    :segment(other) => Int(place) < Int(other)
  })

  owned.map(neighbor => (place, neighbor))
}

// Which light leaves the mirror. The covers are kept apart from it, so they can't affect how it
// moves, and a covered segment goes on swinging and being corrected in the dark.
import ./layout { Place, segment_count }
import ./pose { Pose }

// The light from one segment. It depends on that segment alone.
pub data Beam { place: Place, pose: Pose }

// `poses` has every segment's, in the order of `Place.all`.
pub fn reflect(poses: [Pose], covered: Set<Place>) -> List<Beam> {
  require poses.size == segment_count

  // Every uncovered segment contributes exactly one beam, and a covered one contributes none.
  claim every place: Place {
    result.count(beam => beam.place == place) == if covered.has(place) { 0 } else { 1 }
  }

  claim every beam in result { identical(beam.pose, poses[Int(beam.place)]) }
  claim identical(result, first_beams(poses, covered, segment_count))

  var beams = List<Beam>()
  for i, place in Place.all {
    invariant identical(beams, first_beams(poses, covered, i))
    invariant every other: Place {
      beams.count(beam => beam.place == other)
        == if Int(other) < i and not covered.has(other) { 1 } else { 0 }
    }

    if not covered.has(place) { beams.push(Beam { place, pose: poses[i] }) }
  }

  beams
}

// Covering a segment removes only its own beam. The rest are the same, and in the same order.
pub proof fn covering_removes_only_that_beam(
  poses: [Pose],
  before: Set<Place>,
  after: Set<Place>,
  place: Place,
) {
  require poses.size == segment_count
  require every other: Place { after.has(other) == (before.has(other) or other == place) }

  claim identical(reflect(poses, after), without(reflect(poses, before), place))

  covering_among_first(poses, before, after, place, segment_count)
}

proof fn covering_among_first(
  poses: [Pose],
  before: Set<Place>,
  after: Set<Place>,
  place: Place,
  count: Int,
) {
  require 0 <= count <= segment_count, poses.size == segment_count
  require every other: Place { after.has(other) == (before.has(other) or other == place) }

  claim identical(
    first_beams(poses, after, count),
    without(first_beams(poses, before, count), place),
  )

  if count > 0 { covering_among_first(poses, before, after, place, count - 1) }
}

spec fn without(beams: [Beam], place: Place) -> [Beam] { beams.filter(beam => beam.place != place) }

// The beams from the first `count` segments.
spec fn first_beams(poses: [Pose], covered: Set<Place>, count: Int) -> [Beam] {
  require 0 <= count <= segment_count, poses.size == segment_count

  if count == 0 { return [] }
  place = Place.all[count - 1]
  earlier = first_beams(poses, covered, count - 1)
  if covered.has(place) { earlier } else { earlier + [Beam { place, pose: poses[count - 1] }] }
}

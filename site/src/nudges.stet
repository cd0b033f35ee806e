// The small, exact moves that a player can make by hand.
import ./pose { Pose, nanometers_per_wave }
import ./vector { Vector }

pub table Way | label: Str | direction: Pose {
  left        | "Left"     | Pose { tilt: Vector { x: -1.0 } }
  right       | "Right"    | Pose { tilt: Vector { x: 1.0 } }
  up          | "Up"       | Pose { tilt: Vector { y: -1.0 } }
  down        | "Down"     | Pose { tilt: Vector { y: 1.0 } }
  raise       | "Raise"    | Pose { piston: 1.0 }
  lower       | "Lower"    | Pose { piston: -1.0 }
}

pub table Stride | label: Str | nanometers: Int {
  coarse         | "Coarse"   | 500
  fine           | "Fine"     | 50
}

pub fn step(way: Way, stride: Stride) -> Pose {
  // The figures are spelled out, so that a slip in either table can't change them too.
  spec size = if stride == :coarse { 0.5 } else { 0.05 }
  claim result.tilt.x == match way {
    :left => -size
    :right => size
    else => 0.0
  }

  claim result.tilt.y == match way {
    :up => -size
    :down => size
    else => 0.0
  }

  claim result.piston == match way {
    :lower => -size
    :raise => size
    else => 0.0
  }

  way.direction * (F64(stride.nanometers) / nanometers_per_wave)
}

// The shapes that a call can have, and how to tell which one a hand has drawn.
import math { pi, tau }
import ./pitch { Pitch }

pub table Shape | adjective: Str {
  level         | "level"
  rising        | "rising"
  falling       | "falling"
  arch          | "arching"
  dip           | "dipping"
  wavering      | "wavering"
}

// A move of fewer cents than this is only an unsteady hand.
const smallest_move = 250

type Direction = up | down

// How high the shape is, from 0 to 1, when `progress` of it has gone by.
pub fn Shape.height_at(self, progress: F64) -> F64 {
  match self {
    :level => 0.5
    :rising => progress
    :falling => 1.0 - progress
    :arch => (pi * progress).sin()
    :dip => 1.0 - (pi * progress).sin()
    :wavering => 0.5 - 0.5 * (2.5 * tau * progress).cos()
  }
}

pub fn shape_of(pitches: [Pitch]) -> Shape {
  match moves_in(pitches) {
    [] => :level
    [:up] => :rising
    [:down] => :falling
    [:up, :down] => :arch
    [:down, :up] => :dip
    else => :wavering
  }
}

// Lists the climbs and descents in turn. One that's small beside the whole call doesn't count, so a
// hook at the end of a long sweep leaves it a sweep.
fn moves_in(pitches: [Pitch]) -> List<Direction> {
  first = pitches.first() else return []
  span = (pitches.max() else first) - (pitches.min() else first)
  threshold = max(smallest_move, span / 3)

  var moves = List<Direction>(), trough = first, peak = first
  for pitch in pitches {
    trough = min(trough, pitch)
    peak = max(peak, pitch)
    if moves.last() != :up and pitch - trough >= threshold {
      moves.push(:up)
      peak = pitch
    } else if moves.last() != :down and peak - pitch >= threshold {
      moves.push(:down)
      trough = pitch
    }
  }

  moves
}

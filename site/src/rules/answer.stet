// An animal answers by singing the player's own tune back, squeezed into one band.
import ./pitch { band_height }
import ./player_call { PlayerCall }

// `to` is the position of the player's call among all of theirs.
pub type Answer { pub readonly to: Int, heights: List<F64> } where heights.size > 0

pub fn Answer.new(to: Int, call: PlayerCall) -> Answer {
  claim result.to == to

  lowest = call.pitches.min() else panic("a call has at least one pitch")
  highest = call.pitches.max() else lowest
  middle = F64(lowest + highest) / 2.0

  // A tune that already fits a band isn't stretched, or an unsteady level call would come back
  // wild.
  span = F64(max(highest - lowest, band_height))
  Answer { to, heights: call.pitches.map(pitch => 0.5 + (F64(pitch) - middle) / span) }
}

// How high the tune is, from 0 to 1, when `progress` of it has gone by.
pub fn Answer.height_at(self, progress: F64) -> F64 {
  @heights[(progress * F64(@heights.size)).to_int_clamped(0, @heights.size - 1)]
}

test "a wide tune is squeezed, and a narrow one keeps its size" {
  var call = PlayerCall(0, 3000)
  call.hold()
  call.bend(1000)
  expect Answer(0, call).heights == [1.0, 0.0]
  call.bend(3250)
  expect Answer(0, call).heights == [0.25, 0.75]
}

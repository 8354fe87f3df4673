// An animal answers by singing the player's own tune back, at its full size if its range has room.
import ./pitch { Band, Pitch, middle_of }
import ./player_call { PlayerCall }
import ./species { Species }

// `to` is the position of the player's call among all of theirs, and `tune` has its pitches.
pub type Answer {
  pub readonly to: Int,
  pub readonly tune: List<Pitch>,
  lowest: Pitch,
  highest: Pitch,
} where tune.size > 0
  claim @tune.has(@lowest) and @tune.has(@highest)
  claim every pitch in @tune { @lowest <= pitch <= @highest }

pub fn Answer.new(to: Int, call: PlayerCall) -> Answer {
  claim result.to == to and result.tune == call.pitches

  lowest = call.pitches.min() else panic("a call has at least one pitch")
  Answer { to, tune: call.pitches, lowest, highest: call.pitches.max() else lowest }
}

// Which step of the tune is being sung when `progress` of it has gone by.
pub fn Answer.step_at(self, progress: F64) -> Int {
  (progress * F64(@tune.size)).to_int_clamped(0, @tune.size - 1)
}

// The tune is sung round the middle of the band. But no animal calls outside its range, so the tune
// is moved as far as it takes to fit, and squeezed if it's wider than the whole range.
pub fn Answer.pitch_of(self, step: Int, species: Species, band: Band) -> Pitch {
  require 0 <= step < @tune.size

  (floor, ceiling) = (species.lowest_pitch(), species.highest_pitch())
  (height, width) = (@tune[step] - @lowest, @highest - @lowest)
  if width > ceiling - floor { return floor + height * (ceiling - floor) / width }
  (middle_of(band) - width.ceil_div(2)).clamp(floor, ceiling - width) + height
}

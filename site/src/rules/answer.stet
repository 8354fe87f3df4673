// An animal answers by singing the player's own tune back, at its full size if its range has room.
import ./pitch { Band, Pitch, middle_of }
import ./player_call { PlayerCall }
import ./species { Species }

// `to` is the position of the player's call among all of theirs, and `tune` has its pitches. The
// tune is private, so that nothing in the forest can depend on how wide it is.
pub type Answer { pub readonly to: Int, tune: List<Pitch>, lowest: Pitch, highest: Pitch }
  where tune.size > 0
  claim @tune.has(@lowest) and @tune.has(@highest)
  claim every pitch in @tune { @lowest <= pitch <= @highest }

pub fn Answer.new(to: Int, call: PlayerCall) -> Answer {
  claim result.to == to and result.tune == call.pitches

  lowest = call.pitches.min() else panic("a call has at least one pitch")
  Answer { to, tune: call.pitches, lowest, highest: call.pitches.max() else lowest }
}

// How far above the lowest of their pitches the player was at that step.
pub spec fn Answer.played(self, step: Int) -> Int { @tune[step] - @lowest }

pub spec fn Answer.width(self) -> Int { @highest - @lowest }

// Which step of the tune the animal has reached, that many milliseconds into its call.
pub fn Answer.step_at(self, elapsed: i128, species: Species) -> Int {
  // The tune is spread evenly over the whole call.
  claim if 0 <= elapsed < species.length {
    result * species.length <= elapsed * @tune.size < (result + 1) * species.length
  }

  Int(elapsed.clamp(0, species.length - 1) * @tune.size / species.length)
}

// The tune is sung round the middle of the band. But no animal calls outside its range, so the tune
// is moved as far as it takes to fit, and squeezed if it's wider than the whole range.
pub fn Answer.pitch_of(self, step: Int, species: Species, band: Band) -> Pitch {
  require 0 <= step < @tune.size

  // Wherever the range has room, the middle of the tune is the middle of the band, to half a cent.
  spec room = min(500 * (band - species.lowest) + 250, 500 * (species.highest - band) + 249)
  claim if @width() <= 2 * room {
    (2 * (result - 500 * band - 250) - (2 * @tune[step] - @lowest - @highest)).abs() <= 1
  }

  (floor, ceiling) = (species.lowest_pitch(), species.highest_pitch())
  (height, width) = (@tune[step] - @lowest, @highest - @lowest)
  if width > ceiling - floor { return floor + height * (ceiling - floor) / width }
  (middle_of(band) - width.ceil_div(2)).clamp(floor, ceiling - width) + height
}

// Squeezing keeps each rise or fall in proportion, to a cent, and never turns or enlarges one.
pub proof fn squeezes_evenly(from: Int, to: Int, range: Int, width: Int) {
  require from >= 0 and to >= 0 and 0 < range < width

  spec squeezed = to * range / width - from * range / width
  claim (squeezed * width - (to - from) * range).abs() < width
  claim min(to - from, 0) <= squeezed <= max(to - from, 0)
}

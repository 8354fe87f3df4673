// One call by the player.
import ./pitch { Pitch }
import ./shape { Shape, shape_of }
import ./timing { step_length }

// There's a pitch for each step of the call.
pub type PlayerCall { pub readonly start: Int, pub readonly pitches: List<Pitch> }
  where pitches.size > 0

pub fn PlayerCall.new(start: Int, pitch: Pitch) -> PlayerCall {
  PlayerCall { start, pitches: [pitch] }
}

pub fn PlayerCall.latest_pitch(self) -> Pitch { @pitches[@pitches.size - 1] }

pub fn PlayerCall.bend(edit self, pitch: Pitch) { @pitches[@pitches.size - 1] = pitch }

// Holds the latest pitch for one more step.
pub fn PlayerCall.hold(edit self) { @pitches.push(@latest_pitch()) }

pub fn PlayerCall.length(self) -> Int { @pitches.size * step_length }

pub fn PlayerCall.end(self) -> Int { @start + @length() }

pub fn PlayerCall.shape(self) -> Shape { shape_of(@pitches) }

pub fn PlayerCall.average_pitch(self) -> Pitch { @pitches.sum(pitch => Int(pitch)) / @pitches.size }

// One call by one animal.
import math { pi }
import ./answer { Answer, squeezes_evenly }
import ./pitch { Band, Pitch, band_height, band_of, bottom_of }
import ./species { Species }

// `waited` is how long the animal listened for an opening before it began. The forest hears a call
// in its `band` alone, even if it's an answer that's sung wider.
pub data Call {
  species: Species,
  band: Band,
  start: Int,
  end: Int,
  waited: Int = 0,
  answer: Answer? = none,
}

pub fn Call.answers(self, player_call: Int) -> Bool { @answer?.to == player_call }

pub fn Call.is_sounding(self, time: Int) -> Bool { @start <= time < @end }

pub fn Call.was_broken_off(self) -> Bool { @end < @start + @species.length }

// Both the picture and the sound take a call's pitch from here.
pub fn Call.pitch_at(self, time: Int) -> Pitch {
  claim if @answer is none { band_of(result) == @band }

  if @answer is some(answer) {
    return answer.pitch_of(answer.step_at(i128(time) - @start, @species), @species, @band)
  }

  height = @species.shape.height_at(@progress_at(time))
  bottom_of(@band) + (height * F64(band_height)).to_int_clamped(0, band_height - 1)
}

// Each of a call's notes swells from 0 to 1 and dies away again.
pub fn Call.loudness_at(self, time: Int) -> F64 {
  (pi * F64(@species.notes) * @progress_at(time)).sin().abs()
}

fn Call.progress_at(self, time: Int) -> F64 {
  ((F64(time) - F64(@start)) / F64(@species.length)).clamp(0.0, 1.0)
}

// An answer goes through the player's tune in order. Between any two moments, it rises where they
// rose and falls where they fell, and never by more.
pub proof fn follows_tune(call: Call, answer: Answer, earlier: Int, later: Int) {
  require identical(call.answer, some(answer))
  require Int.min_value() <= earlier <= later <= Int.max_value()

  spec from = answer.step_at(i128(earlier) - call.start, call.species)
  spec to = answer.step_at(i128(later) - call.start, call.species)
  spec played = answer.played(to) - answer.played(from)
  spec sung = call.pitch_at(later) - call.pitch_at(earlier)
  spec range = 500 * (call.species.highest - call.species.lowest) + 499

  claim from <= to
  claim min(played, 0) <= sung <= max(played, 0)

  // It moves by just as much if the tune fits the range, and otherwise in proportion, to a cent.
  claim if answer.width() <= range {
    sung == played
  } else {
    (sung * answer.width() - played * range).abs() < answer.width()
  }

  if answer.width() > range {
    squeezes_evenly(answer.played(from), answer.played(to), range, answer.width())
  }
}

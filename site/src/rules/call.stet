// One call by one animal.
import math { pi }
import ./answer { Answer }
import ./pitch { Band, Pitch, band_height, band_of, bottom_of }
import ./species { Species }

// `waited` is how long the animal listened for an opening before it began. The forest hears a call
// in its `band` alone, even if it's an answer that's sung wider.
pub data Call {
  species: Species,
  band: Band,
  start: Int,
  end: Int,
  waited: Int = 0,
  answer: Answer? = none,
}

pub fn Call.answers(self, player_call: Int) -> Bool { @answer?.to == player_call }

pub fn Call.is_sounding(self, time: Int) -> Bool { @start <= time < @end }

pub fn Call.was_broken_off(self) -> Bool { @end < @start + @species.length }

// Both the picture and the sound take a call's pitch from here.
pub fn Call.pitch_at(self, time: Int) -> Pitch {
  claim if @answer is none { band_of(result) == @band }

  progress = @progress_at(time)
  if @answer is some(answer) {
    return answer.pitch_of(answer.step_at(progress), @species, @band)
  }

  height = @species.shape.height_at(progress)
  bottom_of(@band) + (height * F64(band_height)).to_int_clamped(0, band_height - 1)
}

// Each of a call's notes swells from 0 to 1 and dies away again.
pub fn Call.loudness_at(self, time: Int) -> F64 {
  (pi * F64(@species.notes) * @progress_at(time)).sin().abs()
}

fn Call.progress_at(self, time: Int) -> F64 {
  ((F64(time) - F64(@start)) / F64(@species.length)).clamp(0.0, 1.0)
}

// Steps that the tests of the beat and of answers share.
import ./chorus { Chorus }
import ./pitch { Pitch, nearest_pitch }

// This is 270 Hz, in band 5.
pub const hoot = 2755

pub fn call(edit chorus: Chorus, start: Int, length: Int) {
  chorus.advance_to(start)
  chorus.start_call(hoot)
  chorus.advance_to(start + length)
  chorus.end_call()
}

pub fn after_calls(starts: [Int], length: Int = 2000) -> Chorus {
  var chorus = Chorus(1)
  for start in starts { call(edit chorus, start, length) }
  chorus
}

pub fn pitch_near(hertz: F64) -> Pitch { nearest_pitch(1200.0 * (hertz / 55.0).log2()) }

// Slides evenly through the frequencies, in that many milliseconds.
pub fn sing(edit chorus: Chorus, hertz: [F64], length: Int) {
  chorus.start_call(pitch_near(hertz[0]))
  steps = length / 20 / (hertz.size - 1)
  for i in 1..hertz.size {
    for step in 1..=steps {
      chorus.advance_to(chorus.now + 20)
      ratio = (hertz[i] / hertz[i - 1]).pow(F64(step) / F64(steps))
      chorus.bend_call(pitch_near(hertz[i - 1] * ratio))
    }
  }

  chorus.end_call()
}

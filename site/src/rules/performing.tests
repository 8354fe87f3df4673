// The ways in which tests make the player's calls. A tune has a pitch for each step of 20 ms.
//
// Two shared helpers set fields that only their own module's tests may, so they're at the top of
// those: `resting` in animal.tests, and `expected_at_50` in chorus.tests.
import ./chorus { Chorus }
import ./pitch { Pitch, nearest_pitch }
import ./player_call { PlayerCall }

// This is 270 Hz, in band 5.
pub const hoot = 2755

// Waits until `start`, and holds one pitch.
pub fn call(edit chorus: Chorus, start: Int, length: Int, pitch: Pitch = hoot) {
  chorus.advance_to(start)
  chorus.start_call(pitch)
  chorus.advance_to(start + length)
  chorus.end_call()
}

pub fn after_calls(starts: [Int], length: Int = 2000, pitch: Pitch = hoot) -> Chorus {
  var chorus = Chorus(1)
  for start in starts { call(edit chorus, start, length, pitch: pitch) }
  chorus
}

// Waits until `start`, and follows the tune.
pub fn sing(edit chorus: Chorus, start: Int, tune: [Pitch]) {
  chorus.advance_to(start)
  chorus.start_call(tune[0])
  for pitch in tune[1..] {
    chorus.advance_to(chorus.now + 20)
    chorus.bend_call(pitch)
  }

  chorus.end_call()
}

// The record that singing the tune would leave, for a test that needs no forest.
pub fn record_of(tune: [Pitch]) -> PlayerCall {
  var record = PlayerCall(0, tune[0])
  for pitch in tune[1..] {
    record.hold()
    record.bend(pitch)
  }

  record
}

// A tune that slides evenly through the frequencies, in that many milliseconds.
pub fn slide(hertz: [F64], length: Int) -> List<Pitch> {
  var tune: List<Pitch> = [pitch_near(hertz[0])]
  steps = length / 20 / (hertz.size - 1)
  for i in 1..hertz.size {
    for step in 1..=steps {
      ratio = (hertz[i] / hertz[i - 1]).pow(F64(step) / F64(steps))
      tune.push(pitch_near(hertz[i - 1] * ratio))
    }
  }

  tune
}

fn pitch_near(hertz: F64) -> Pitch { nearest_pitch(1200.0 * (hertz / 55.0).log2()) }

// Steps that the tests of the beat share.
import ./chorus { Chorus }

// This is 270 Hz, in band 5.
pub const hoot = 2755

pub fn call(edit chorus: Chorus, start: Int, length: Int) {
  chorus.advance_to(start)
  chorus.start_call(hoot)
  chorus.advance_to(start + length)
  chorus.end_call()
}

pub fn after_calls(starts: [Int], length: Int = 2000) -> Chorus {
  var chorus = Chorus(1)
  for start in starts { call(edit chorus, start, length) }
  chorus
}

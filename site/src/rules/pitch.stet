// The forest's pitches, from a roar at 55 Hz to a whine near 7.5 kHz, and the bands that divide
// them.

pub const band_count = 17

// Each band is a perfect fourth high, so animals in different bands sound well together.
pub const band_height = 500
pub const pitch_count = band_count * band_height

const lowest_hertz = 55.0
const cents_per_octave = 1200.0

// A pitch is counted in cents above the lowest one. There are 100 cents in a semitone.
pub type Pitch = Int where 0 <= it < pitch_count
pub type Band = Int where 0 <= it < band_count

pub fn band_of(pitch: Pitch) -> Band { pitch / band_height }

pub fn bottom_of(band: Band) -> Pitch { band * band_height }

pub fn middle_of(band: Band) -> Pitch { bottom_of(band) + band_height / 2 }

pub fn top_of(band: Band) -> Pitch { bottom_of(band) + band_height - 1 }

pub fn nearest_pitch(cents: F64) -> Pitch { cents.round().to_int_clamped(0, pitch_count - 1) }

pub fn hertz(pitch: Pitch) -> F64 { lowest_hertz * (F64(pitch) / cents_per_octave).exp2() }

expect [0, 499, 500, 8499].map(pitch => band_of(pitch)) == [0, 0, 1, 16]
expect (bottom_of(2), middle_of(2), top_of(2)) == (1000, 1250, 1499)
expect [-40.0, 12.6, 9000.0].map(nearest_pitch) == [0, 13, 8499]
expect hertz(3600).is_near(440.0, 0.001)

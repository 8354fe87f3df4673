// What the forest remembers of where the player likes to call.
import ./pitch { Band, band_count }
import ./timing { step_length }

pub const strongest = 2500

// A habit builds this much in each step of calling, and fades by one in each step. So a little over
// a second of calling takes most of a minute to forget.
const growth = 50

// Even the strongest habit is forgotten within a minute.
claim strongest * step_length <= 60_000

pub type Strength = Int where 0 <= it <= strongest

pub type Habits { strengths: [Strength; band_count] }

pub fn Habits.new() -> Habits { Habits { strengths: [0; band_count] } }

pub fn Habits.strength(self, band: Band) -> Strength { @strengths[band] }

// Lets one step go by, in which the player may be calling in a band.
pub fn Habits.step(edit self, voice: Band?) {
  // A habit fades wherever the player isn't calling in the band or beside it.
  claim every band: Band {
    if voice is none or (voice is some(called) and (band - called).abs() > 1) {
      @strength(band) == max(old @strength(band) - 1, 0)
    }
  }

  // A call strengthens the habit in its own band, and doesn't wipe out any other.
  claim if voice is some(called) {
    @strength(called) >= min(old @strength(called) + 1, strongest)
  }

  claim every band: Band { @strength(band) >= old @strength(band) - 1 }

  for band, edit strength in @strengths {
    strength = max(strength - 1, 0)
    if voice is some(called) { strength = reinforced(strength, (band - called).abs()) }
  }
}

// A call spills into the next band on each side, at half its strength.
fn reinforced(strength: Strength, bands_away: Int) -> Strength {
  match bands_away {
    0 => min(strength + growth, strongest)
    1 => max(strength, min(strength + growth / 2, strongest / 2))
    else => strength
  }
}

test "a habit builds where the player calls, spills a band each way, and is forgotten" {
  var habits = Habits()
  for _ in 0..100 { habits.step(8) }
  expect habits.strengths[6..11] == [0, 1250, 2500, 1250, 0]

  for _ in 0..2000 { habits.step(none) }
  expect habits.strengths[6..11] == [0, 0, 500, 0, 0]

  for _ in 0..500 { habits.step(none) }
  expect habits == Habits()
}

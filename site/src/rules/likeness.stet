// Whether one of the player's calls resembles an animal's.
import ./pitch { band_height, middle_of }
import ./player_call { PlayerCall }
import ./species { Species }
import ./timing { step_length }

pub type Difference = too_low | too_high | other_shape | too_short | too_long

// A call resembles an animal's if it lies in the animal's range on average, has the same shape, and
// is from half as long to twice as long.
pub fn differences(call: PlayerCall, species: Species) -> List<Difference> {
  var found = List<Difference>()
  if call.average_pitch() < species.lowest_pitch() { found.push(:too_low) }
  if call.average_pitch() > species.highest_pitch() { found.push(:too_high) }
  if call.shape() != species.shape { found.push(:other_shape) }
  if call.length() * 2 < species.length { found.push(:too_short) }
  if call.length() > species.length * 2 { found.push(:too_long) }
  found
}

pub fn resembles(call: PlayerCall, species: Species) -> Bool {
  spec average = call.pitches.sum(pitch => Int(pitch)) / call.pitches.size
  spec length = call.pitches.size * step_length
  claim result
    == (species.lowest <= average / band_height <= species.highest
      and call.shape() == species.shape
      and species.length <= 2 * length
      and length <= 2 * species.length)

  differences(call, species).is_empty()
}

pub spec fn distance(call: PlayerCall, species: Species) -> Int {
  (call.average_pitch() - middle_of(species.home)).abs()
}

// The candidate whose call differs in the fewest ways. Of several, it's the one that lives nearest.
pub fn most_alike(call: PlayerCall, candidates: [Species]) -> Species? {
  claim if result is some(chosen) { candidates.has(chosen) }
  claim every other in candidates {
    if resembles(call, other) {
      result is some(chosen)
        and resembles(call, chosen)
        and distance(call, chosen) <= distance(call, other)
    }
  }

  pitch = call.average_pitch()
  candidates.min_by(
    species => (differences(call, species).size, (pitch - middle_of(species.home)).abs())
  )
}

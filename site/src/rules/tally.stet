// The totals of one animal's morning.
import fields
import ./call { Call }
import ./species { Species }

// `moves` counts the calls that were in a different band from the one before.
pub data Tally {
  species: Species,
  calls: Int,
  moves: Int,
  drownings: Int,
  waited: Int,
  answers: Int,
}

pub Tally is fields.Fields

pub fn Tally.new(species: Species, calls: [Call]) -> Tally {
  var moves = 0
  for i, call in calls {
    if i > 0 and call.band != calls[i - 1].band { moves += 1 }
  }

  Tally {
    species,
    calls: calls.size,
    moves,
    drownings: calls.count(call => call.was_broken_off()),
    waited: calls.sum(call => call.waited),
    answers: calls.count(call => call.answer is not none),
  }
}

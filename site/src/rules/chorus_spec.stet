// The terms that the chorus's claims are written in, and one rule that follows from those claims.
// None of this runs. It repeats the rules' numbers on purpose, so that one slip can't change both.
part of chorus

// The later interval between the last three calls, if both are from 3 to 12 s and differ by 0.5 s
// at most.
spec fn steady_pace(calls: [PlayerCall]) -> Int? {
  if calls.size < 3 { return none }
  earlier = calls[calls.size - 2].start - calls[calls.size - 3].start
  later = calls[calls.size - 1].start - calls[calls.size - 2].start
  is_steady =
    3000 <= min(earlier, later) and max(earlier, later) <= min(min(earlier, later) + 500, 12_000)
  if is_steady { later } else { none }
}

spec fn Chorus.may_answer(self, call: PlayerCall, species: Species) -> Bool {
  @animal(species).is_awake(@now) and resembles(call, species)
}

// Whether the animal has begun its answer, or else still has time to and will be free by then. One
// that's due after the morning's last turn may never come.
pub spec fn Chorus.answers_by(self, species: Species, number: Int, due: Int) -> Bool {
  animal = @animal(species)
  latest_turn = min(@now, sunrise - step_length)
  animal.has_taken_up(number)
    and (not animal.owes_answer(number) or (latest_turn < due and animal.is_free_by(due)))
}

pub spec fn Chorus.keeps_promises_of(self, earlier: Chorus) -> Bool {
  every species: Species {
    every number: Int {
      every due: Int {
        if earlier.answers_by(species, number, due) { @answers_by(species, number, due) }
      }
    }
  }
}

// An animal is judged by what those before it have just done, and by how it found the rest.
spec fn Chorus.took_turn_rightly(self, turn: Int, before: [Animal]) -> Bool {
  around = @around(before[turn].species, @animals[..turn] + before[turn..])
  around.justifies(before[turn].calls, @animals[turn].calls)
}

spec fn Chorus.around(self, listener: Species, animals: [Animal]) -> Surroundings {
  Surroundings { listener, now: @now, animals, voice: @voice, habits: @habits, beat: @rhythm.beat }
}

// Each of the player's calls draws at most one answer, from at most one animal.
pub proof fn is_answered_at_most_once(chorus: Chorus, player_call: Int) {
  claim every a, one in chorus.animals {
    every b, other in chorus.animals {
      every i, first in one.calls {
        every j, second in other.calls {
          if first.answers(player_call) and second.answers(player_call) { a == b and i == j }
        }
      }
    }
  }

  prove every animal in chorus.animals {
    if animal.has_taken_up(player_call) { chorus.answerers.get(player_call) == animal.species }
  }
}

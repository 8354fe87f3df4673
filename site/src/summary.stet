// The sentences that sum up a morning, at a pause and at sunrise.
import ./rules/chorus { Chorus }
import ./rules/player_call { PlayerCall }
import ./rules/register { Register, register_of }
import ./rules/species { Species }

pub const everyone_answered = "Every animal answered you. You're one of the chorus now!"

pub fn sum_up(chorus: Chorus) -> Text {
  calls = chorus.player_calls
  if calls.is_empty() {
    return "You only listened, so the forest had the air to itself."
  }

  favorite =
    Register.all.max_by(register => time_in(register, calls)) else panic("there are four registers")
  answered = match chorus.answering_count() {
    0 => "Nobody answered you."
    count if count == Species.all.size => everyone_answered
    count => "{count} of the {Species.all.size} animals answered you."
  }

  "You made {calls.size.with_noun("call", "calls")}, and liked best to {favorite.name}. {answered}"
}

fn time_in(register: Register, calls: [PlayerCall]) -> Int {
  calls.sum(call => call.pitches.count(pitch => register_of(pitch) == register))
}

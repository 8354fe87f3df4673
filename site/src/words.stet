// How the page puts numbers and events into words.
import ./rules/animal { Mood }
import ./rules/beat { Miss }
import ./rules/chorus { Chorus }
import ./rules/likeness { Difference, differences, most_alike, resembles }
import ./rules/pitch { Pitch, hertz, middle_of }
import ./rules/player_call { PlayerCall }
import ./rules/register { Register, register_of }
import ./rules/shape { Shape }
import ./rules/solo { Solo, round_down }
import ./rules/species { Species }

pub const everyone_answered = "Every animal answered you. You're one of the chorus now!"

// The caption keeps room for these, since neither of its halves is ever longer.
pub const longest_about_call = "Your wavering whistle lasted 8.0 s. For the Ember Howler: call lower, go up then down, take longer."
pub const longest_about_timing = "The Ember Howler broke in after a solo of 0.8 s, too short to count. You were early, but that set a new beat."

pub fn frequency(pitch: Pitch) -> Text {
  value = hertz(pitch).round()
  if value < 1000.0 { "{value.to_fixed(0)} Hz" } else { "{(value / 1000.0).to_fixed(1)} kHz" }
}

expect [0, 3600, 6000].map(pitch => frequency(pitch)) == ["55 Hz", "440 Hz", "1.8 kHz"]

pub fn mood(of: Mood) -> Text { of.name.replace("_", " ") }

pub fn seconds(milliseconds: Int) -> Text { "{(F64(milliseconds) / 1000.0).to_fixed(1)} s" }

pub fn range(species: Species) -> Text {
  "{frequency(species.lowest_pitch())} to {frequency(species.highest_pitch())}"
}

pub table how_to_draw(shape: Shape) -> Str {
  :level    => "keep level"
  :rising   => "slide up"
  :falling  => "slide down"
  :arch     => "go up then down"
  :dip      => "go down then up"
  :wavering => "wobble up and down"
}

// Says what the player's latest call was, and what came of it. If nobody answered, the advice is
// for the animal that they're studying, or else for the one that they came closest to. A player
// who's on the beat and studying nobody isn't trying to imitate, and isn't told how to.
pub fn latest_call(chorus: Chorus, studied: Species?) -> Text? {
  call = try chorus.player_calls.last()
  number = chorus.player_calls.size - 1
  answerer = chorus.answerers.get(number)
  outcome = match answerer {
    some(species) if chorus.animal(species).has_answered(number) =>
      "The {species.title} answered you!"
    some(species) => "The {species.title} heard that…"
    none => {
      species = studied else try most_alike(call, Species.all)
      if studied is none and chorus.was_on_beat() and not resembles(call, species) {
        return describe(call)
      }

      advice(call, species)
    }
  }

  if studied is some(meant)
      and answerer is some(chosen)
      and chosen != meant
      and chorus.audience.has(meant)
      and resembles(call, meant) {
    return "{describe(call)} {outcome} {toward_home(call, meant)}"
  }

  "{describe(call)} {outcome}"
}

// Of the animals that a call resembles, the one whose home is nearest answers.
fn toward_home(call: PlayerCall, species: Species) -> Text {
  miss: Difference = if call.average_pitch() < middle_of(species.home) {
    :too_low
  } else {
    :too_high
  }

  "For the {species.title}: {remedy(miss, species)}."
}

fn describe(call: PlayerCall) -> Text {
  "Your {call.shape().adjective} {register_of(call.average_pitch()).name} lasted {seconds(max(call.length(), 100))}."
}

fn advice(call: PlayerCall, species: Species) -> Text {
  remedies = differences(call, species).map(difference => remedy(difference, species))
  if remedies.is_empty() {
    return "That's the {species.title}'s call, but it was asleep."
  }

  "For the {species.title}: {remedies.join(", ")}."
}

fn remedy(difference: Difference, species: Species) -> Text {
  match difference {
    :too_low => "call higher"
    :too_high => "call lower"
    :other_shape => how_to_draw(species.shape)
    :too_short => "take longer"
    :too_long => "be quicker"
  }
}

// Says how the player's latest call met the beat, and whether they've lost it since.
pub fn timing(chorus: Chorus) -> Text? {
  latest_start = chorus.voice?.start else try chorus.player_calls.last()?.start
  has_beat = chorus.rhythm.beat is not none
  loss = chorus.rhythm.miss.map(miss => describe_miss(miss, has_beat))
  if chorus.solos.all.last() is some(solo) and solo.start == latest_start {
    news = if chorus.solos.is_going_on { "You're on the beat…" } else { describe_solo(solo) }
    return if loss is some(reason) { "{news} {reason}" } else { news }
  }

  if loss is none and has_beat {
    "You have a beat! Call again as the gold bar arrives."
  } else {
    loss
  }
}

table describe_miss(miss: Miss, has_new_beat: Bool) -> Text {
  :early      | false => "You were early, and lost the beat."
  :early      | true  => "You were early, but that set a new beat."
  :late       | false => "You were late, and lost the beat."
  :late       | true  => "You were late, but that set a new beat."
  :overdue(_) | _     => "Now you're late, and the beat is lost."
}

// The length is rounded down, so that a solo that doesn't count is never said to be a second long.
fn describe_solo(solo: Solo) -> Text {
  length = seconds(round_down(solo.length()))
  verdict = if solo.counts() { "" } else { ", too short to count" }
  match solo.broken_by {
    none => "Your solo lasted {length}{verdict}."
    some(species) if solo.length() == 0 => "No solo: the {species.title} was already calling."
    some(species) => "The {species.title} broke in after a solo of {length}{verdict}."
  }
}

// A countdown shows 0:00 only when it's over, so this rounds up.
pub fn clock(milliseconds: Int) -> Text {
  total = milliseconds.ceil_div(1000)
  "{total / 60}:{(total % 60).zero_pad(2)}"
}

expect [0, 20, 61_000, 240_000].map(clock) == ["0:00", "0:01", "1:01", "4:00"]

pub fn best(score: Int) -> Text { "Your best is {seconds(score)}." }

pub fn summary(chorus: Chorus) -> Text {
  calls = chorus.player_calls
  if calls.is_empty() {
    return "You only listened, so the forest had the air to itself."
  }

  favorite =
    Register.all.max_by(register => time_in(register, calls)) else panic("there are four registers")
  answered = match chorus.answering_count() {
    0 => "Nobody answered you."
    count if count == Species.all.size => everyone_answered
    count => "{count} of the {Species.all.size} animals answered you."
  }

  "You made {calls.size.with_noun("call", "calls")}, and liked best to {favorite.name}. {answered}"
}

fn time_in(register: Register, calls: [PlayerCall]) -> Int {
  calls.sum(call => call.pitches.count(pitch => register_of(pitch) == register))
}

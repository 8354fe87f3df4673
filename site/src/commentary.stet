// What the caption says. Its first half is about the player's last call, and its second is about
// their beat.
import ./rules/animal { Animal }
import ./rules/beat { Miss }
import ./rules/chorus { Chorus }
import ./rules/likeness { Difference, differences, most_alike, resembles }
import ./rules/pitch { middle_of }
import ./rules/player_call { PlayerCall }
import ./rules/register { register_of }
import ./rules/solo { Solo, round_down }
import ./rules/species { Species }
import ./words { how_to_draw, seconds }

const how_to_begin = "Press and hold in the forest. Move up to whistle and down to roar, or pick an animal to learn its call."

// The caption keeps room for these. Once the player has called, neither half is ever longer.
pub const longest_about_call = "Your wavering whistle lasted 8.0 s. For the Ember Howler: call lower, go up then down, take longer."
pub const longest_about_beat = "The Ember Howler broke in after a solo of 0.8 s, too short to count. You were early, but that set a new beat."

// A briefer tap is said to have lasted this many milliseconds, so that none reads as "0.0 s".
const shortest_told = 100

// Says what the player's last finished call was, and what came of it. `studied` is the animal whose
// lesson is open.
pub fn about_call(chorus: Chorus, studied: Species?) -> Text {
  call = chorus.player_calls.last() else return how_to_begin
  number = chorus.player_calls.size - 1
  answerer = chorus.answerers.get(number)
    else return followed_by(describe_call(call), why_unanswered(chorus, call, studied))
  news = "{describe_call(call)} {describe_answer(chorus.animal(answerer), number)}"
  followed_by(news, why_another_answered(chorus, call, answerer, studied))
}

// Says how the player's latest call met the beat, even while it's going on, and whether they've
// lost the beat since.
pub fn about_beat(chorus: Chorus) -> Text? {
  latest_start = chorus.voice?.start else try chorus.player_calls.last()?.start
  has_beat = chorus.rhythm.beat is not none
  loss = chorus.rhythm.miss.map(miss => describe_miss(miss, has_beat))
  if solo_begun_at(chorus, latest_start) is some(solo) {
    news = if chorus.solos.is_going_on { "You're on the beat…" } else { describe_solo(solo) }
    return followed_by(news, loss)
  }

  if loss is none and has_beat {
    "You have a beat! Call again as the gold bar arrives."
  } else {
    loss
  }
}

fn followed_by(sentence: Str, next: Text?) -> Text {
  if next is some(more) { "{sentence} {more}" } else { sentence }
}

// Both halves tell an on-beat call by its solo, since no other call begins one.
fn solo_begun_at(chorus: Chorus, start: Int) -> Solo? {
  chorus.solos.all.last_where(solo => solo.start == start)
}

// Whether the last finished call was on the beat. Of two calls that began in the same step, the
// solo is the first one's, and the second was early.
fn was_on_beat(chorus: Chorus) -> Bool {
  [.., before, last] = chorus.player_calls else return false
  before.start < last.start and solo_begun_at(chorus, last.start) is not none
}

// The advice is for the animal that the player is studying, or else for the one that they came
// closest to.
fn why_unanswered(chorus: Chorus, call: PlayerCall, studied: Species?) -> Text? {
  species = studied else try most_alike(call, Species.all)
  found = differences(call, species)
  if found.is_empty() {
    return "That's the {species.title}'s call, but it was asleep."
  }

  // A player who's on the beat and studying nobody isn't trying to imitate.
  if studied is none and was_on_beat(chorus) { return none }
  advice(species, found)
}

// Of the animals that could answer a call, the one whose home is nearest does. So if the studied
// animal was one of the others, this points toward its home.
fn why_another_answered(
  chorus: Chorus,
  call: PlayerCall,
  answerer: Species,
  studied: Species?,
) -> Text? {
  meant = try studied
  could_have_answered = chorus.audience.has(meant) and resembles(call, meant)
  if meant == answerer or not could_have_answered { return none }
  is_below_home = call.average_pitch() < middle_of(meant.home)
  advice(meant, [if is_below_home { :too_low } else { :too_high }])
}

fn advice(species: Species, found: [Difference]) -> Text {
  remedies = found.map(difference => remedy(difference, species))
  "For the {species.title}: {remedies.join(", ")}."
}

fn remedy(difference: Difference, species: Species) -> Text {
  match difference {
    :too_low => "call higher"
    :too_high => "call lower"
    :other_shape => how_to_draw(species.shape)
    :too_short => "take longer"
    :too_long => "be quicker"
  }
}

fn describe_call(call: PlayerCall) -> Text {
  length = seconds(max(call.length(), shortest_told))
  "Your {call.shape().adjective} {register_of(call.average_pitch()).name} lasted {length}."
}

fn describe_answer(answerer: Animal, call_number: Int) -> Text {
  news = if answerer.has_answered(call_number) { "answered you!" } else { "heard that…" }
  "The {answerer.species.title} {news}"
}

table describe_miss(miss: Miss, has_new_beat: Bool) -> Text {
  :early      | false => "You were early, and lost the beat."
  :early      | true  => "You were early, but that set a new beat."
  :late       | false => "You were late, and lost the beat."
  :late       | true  => "You were late, but that set a new beat."
  :overdue(_) | _     => "Now you're late, and the beat is lost."
}

// The length is rounded down, so that a solo that doesn't count is never said to be a second long.
fn describe_solo(solo: Solo) -> Text {
  length = seconds(round_down(solo.length()))
  verdict = if solo.counts() { "" } else { ", too short to count" }
  match solo.broken_by {
    none => "Your solo lasted {length}{verdict}."
    some(species) if solo.length() == 0 => "No solo: the {species.title} was already calling."
    some(species) => "The {species.title} broke in after a solo of {length}{verdict}."
  }
}

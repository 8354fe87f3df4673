// One animal's morning: it wakes, listens for an opening, calls, rests and listens again.
import random { Rng }
import ./answer { Answer }
import ./beat { Beat }
import ./call { Call }
import ./pitch { Band }
import ./soundscape { Soundscape }
import ./species { Species }

// An animal breaks off a call once it has been drowned out for this long, and soon tries again.
const endurance = 240
const recovery = 900

const pause_before_answering = 400

// Even in a hurry, an animal rests for this long.
const shortest_rest = 900

pub type Mood = asleep | resting | waiting | calling | answering | drowned_out

// `ready_at` is when it will next want to call, and `last_heard_at` is the latest time at which its
// call got through.
pub type Animal {
  pub readonly species: Species,
  pub readonly perch: Band,
  pub readonly calls: List<Call> = [],
  owed: Answer? = none,
  ready_at: Int,
  last_heard_at: Int = 0,
}
  // An animal always calls within its own range.
  claim every call in @calls {
    call.species == @species and @species.lowest <= call.band <= @species.highest
  }
  claim @species.lowest <= @perch <= @species.highest
  // It never starts a call before finishing the last.
  claim every later in 0..@calls.size {
    every earlier in 0..later { @calls[earlier].end <= @calls[later].start }
  }
  // No call runs on beyond the animal's call length.
  claim every call in @calls { call.end <= call.start + @species.length }
  // However loud the forest is, no call is broken off in its first 240 ms.
  claim every call in @calls {
    call.start + 240 <= call.end and call.start <= @last_heard_at
  }
  // It never wants to call again before its call is over.
  claim every call in @calls { call.end <= @ready_at }
  // It sits where it last called, unless it was drowned out there.
  claim if @calls.last() is some(call) {
    @perch == call.band or call.end < call.start + @species.length
  }
  // It never answers the same call twice.
  claim every later in 0..@calls.size {
    every earlier in 0..later {
      if @calls[later].answer is some(answer) { not @calls[earlier].answers(answer.to) }
    }
  }
  claim every call in @calls {
    if @owed is some(answer) { not call.answers(answer.to) }
  }

pub fn Animal.new(species: Species) -> Animal {
  Animal { species, perch: species.home, ready_at: species.wakes_at }
}

pub fn Animal.is_awake(self, now: Int) -> Bool { not @calls.is_empty() or now >= @ready_at }

pub fn Animal.call_at(self, now: Int) -> read Call? {
  // Only the last call can still be sounding.
  claim if every call in @calls { call.start <= now } {
    every call in @calls {
      if now < call.end { result?.band == call.band }
    }
  }

  call = try @calls.last()
  if call.is_sounding(now) { call } else { none }
}

pub fn Animal.mood(self, now: Int) -> Mood {
  if @call_at(now) is some(call) {
    return if call.answer is none { :calling } else { :answering }
  }

  if now >= @ready_at { return :waiting }
  last = @calls.last() else return :asleep
  if last.was_broken_off() { :drowned_out } else { :resting }
}

// How much longer it would wait for an opening.
pub fn Animal.patience_left(self, now: Int) -> Int {
  (@ready_at + @species.patience - now).clamp(0, @species.patience)
}

pub fn Animal.owes_answer(self, player_call: Int) -> Bool { @owed?.to == player_call }

pub fn Animal.has_answered(self, player_call: Int) -> Bool {
  @calls.any(call => call.answers(player_call))
}

pub fn Animal.answer_count(self) -> Int { @calls.count(call => call.answer is not none) }

pub spec fn Animal.has_taken_up(self, player_call: Int) -> Bool {
  @owes_answer(player_call) or any call in @calls { call.answers(player_call) }
}

pub spec fn Animal.owes(self, answer: Answer) -> Bool { identical(@owed, some(answer)) }

pub spec fn Animal.has_patience_at(self, now: Int) -> Bool { now < @ready_at + @species.patience }

// Whether it will be ready to call by then, even if it's drowned out at the last moment.
pub spec fn Animal.is_free_by(self, time: Int) -> Bool {
  @ready_at <= time and every call in @calls { call.end + recovery <= time }
}

// Whether it has rested for 0.9 s with no answer to give, and its next call, put off for all of its
// patience, would overlap the kept time.
spec fn Animal.must_hurry(self, now: Int, beat: Beat?) -> Bool {
  kept = beat else return false
  start = @ready_at + @species.patience
  (@owed is none and now < @ready_at)
    and (@calls.size > 0 and every call in @calls { call.end + 900 <= now })
    and start < kept.expected_at + kept.call_length + 500
    and start + @species.length > kept.expected_at - 500
}

// Whether a turn has lost no answer, put none off and left none overdue.
pub spec fn Animal.is_punctual(self, before: Animal, now: Int) -> Bool {
  (every number: Int { @has_taken_up(number) == before.has_taken_up(number) })
    and (@owed is none
      or (identical(@owed, before.owed) and every due: Int {
        if before.is_free_by(due) { now < due and @is_free_by(due) }
      }))
}

// Makes the animal's next call an answer, in place of any that it still owes. If it's in the middle
// of a call, it finishes that first.
pub fn Animal.invite(edit self, now: Int, answer: Answer) {
  proved require not @has_taken_up(answer.to)
  proved require every call in @calls { call.start <= now }

  claim @owes(answer) and identical(@calls, old @calls)

  // Being imitated never makes an animal wait longer.
  claim @ready_at <= old @ready_at
  claim @is_free_by(now + @species.length + recovery)

  @owed = answer
  free_at = @call_at(now)?.end else now
  @ready_at = min(@ready_at, free_at + pause_before_answering)
}

// Does whatever the animal does at this moment, given what it hears.
pub fn Animal.act(edit self, now: Int, heard: Soundscape, edit rng: Rng) {
  spec is_answering = (old @owed) is not none
  spec has_opening = heard.is_open(heard.least_crowded(old @species), now + (old @species).length)
  spec is_hurrying = old @must_hurry(now, heard.beat)
  spec is_out_of_patience = now - (old @ready_at) >= (old @species).patience

  // Each call is in the least crowded band of the animal's range.
  claim every new in (old @calls.size)..@calls.size {
    heard.is_least_crowded(@calls[new].band, @species)
  }

  // Unless it's answering, it waits for an opening, but no noise can keep it quiet for longer than
  // its patience. It cuts its rest short only to hurry into an opening.
  claim (@calls.size > old @calls.size)
    == ((old @wants_to_call(now) and (has_opening or is_out_of_patience or is_answering))
      or (is_hurrying and has_opening))
  claim @has_patience_at(now)

  // What it owes goes into its very next call, unchanged and in time.
  claim @is_punctual(old self, now)
  claim if @calls.size == old @calls.size {
    identical(@owed, old @owed)
  } else {
    @owed is none and identical(@calls[old @calls.size].answer, old @owed)
  }

  // It sets out to make a whole call, and then to take its rest, give or take a quarter.
  claim every new in (old @calls.size)..@calls.size {
    @calls[new].end == now + @species.length
      and 3 * @species.rest <= 4 * (@ready_at - @calls[new].end) <= 5 * @species.rest
  }

  // Its wait is counted from the end of its rest, so a hurried call has none.
  claim every new in (old @calls.size)..@calls.size {
    @calls[new].waited == (if is_hurrying { 0 } else { now - old @ready_at })
  }

  // Nothing puts its next call off, except being drowned out, and then only by 900 ms.
  claim if @calls.size == old @calls.size {
    @ready_at <= (if identical(@calls, old @calls) { old @ready_at } else { now + 900 })
  }

  // Nothing changes a call once it has begun, except being drowned out, which ends it there.
  claim every i, call in old @calls {
    identical(@calls[i], call)
      or (now < call.end
        and heard.drowns_out(call.band)
        and identical(@calls[i], Call { ..call, end: now }))
  }

  if @wants_to_call(now) or @hurries(now, heard.beat) {
    @start_call_or_wait(now, heard, edit rng)
  } else if @is_awake(now) {
    @break_off_if_drowned(now, heard)
  } else if heard.drowns_out(@perch) {
    @ready_at = now
  }
}

fn Animal.wants_to_call(self, now: Int) -> Bool {
  now >= @ready_at and now >= (@calls.last()?.end else now)
}

// A resting animal looks for an early opening if its patience would run out in the player's way.
// One that owes an answer doesn't, since that would bring the answer forward.
fn Animal.hurries(self, now: Int, beat: Beat?) -> Bool {
  last = @calls.last() else return false
  latest_start = @ready_at + @species.patience
  @owed is none
    and last.end + shortest_rest <= now < @ready_at
    and beat?.overlaps_kept_time(latest_start, latest_start + @species.length) == true
}

// It goes on waiting only if it has no opening, owes no answer and has patience left.
fn Animal.start_call_or_wait(edit self, now: Int, heard: Soundscape, edit rng: Rng) {
  proved require @wants_to_call(now) or @must_hurry(now, heard.beat)

  band = heard.least_crowded(@species)
  end = now + @species.length
  if @owed is none and not heard.is_open(band, end) and @patience_left(now) > 0 { return }

  waited = max(now - @ready_at, 0)
  @calls.push(Call { species: @species, band, start: now, end, waited, answer: @owed.take() })
  @perch = band
  @last_heard_at = now

  // Rests vary by a quarter each way, so that the chorus never falls into a loop.
  @ready_at = end + @species.rest * rng.between(75, 125) / 100
}

fn Animal.break_off_if_drowned(edit self, now: Int, heard: Soundscape) {
  call = @call_at(now) else return
  if not heard.drowns_out(call.band) { @last_heard_at = now }
  if now - @last_heard_at < endurance { return }

  @calls[@calls.size - 1].end = now
  @perch = heard.least_crowded(@species)
  @ready_at = now + recovery
}

// The rules again, as a listener would put them. No animal is ever heard outside its range, or with
// two voices at once.
pub proof fn is_heard_in_range_and_alone(animal: Animal, time: Int) {
  claim every call in animal.calls {
    animal.species.lowest_pitch() <= call.pitch_at(time) <= animal.species.highest_pitch()
  }

  claim every i, one in animal.calls {
    every j, other in animal.calls {
      if one.is_sounding(time) and other.is_sounding(time) { i == j }
    }
  }
}

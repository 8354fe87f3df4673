// The whole forest and the player, from daybreak to sunrise. The functions that only its claims use
// are in chorus_spec.stet.
import random { Rng }
import ./animal { Animal }
import ./answer { Answer }
import ./beat { Rhythm }
import ./habits { Habits }
import ./likeness { distance, most_alike, resembles }
import ./pitch { Band, Pitch, band_of }
import ./player_call { PlayerCall }
import ./solo { Solo, Solos }
import ./soundscape { Soundscape }
import ./species { Species }
import ./surroundings { Surroundings }
import ./timing { step_length, sunrise }

part chorus_spec

// The player runs out of breath after this long.
pub const longest_breath = 8000

// `voice` is the call that the player is making, and `player_calls` has those they've finished.
// `answerers` has the animal that was invited to answer each of those, if one was. `audience` has
// the animals that were awake as the last of them ended, and only the caption reads it.
pub type Chorus {
  pub readonly now: Int = 0,
  pub readonly animals: List<Animal>,
  pub readonly voice: PlayerCall? = none,
  pub readonly player_calls: List<PlayerCall> = [],
  pub readonly answerers: Map<Int, Species> = Map(),
  pub readonly audience: List<Species> = [],
  pub readonly habits: Habits = Habits(),
  pub readonly rhythm: Rhythm = Rhythm(),
  pub readonly solos: Solos = Solos(),
  rng: Rng,
}
  // There's one animal of each species.
  claim @animals.size == Species.all.size
  claim every i, animal in @animals { Int(animal.species) == i }
  // No call is dated in the future.
  claim every animal in @animals {
    every call in animal.calls { call.start <= @now }
  }
  // Every call that's recorded, and so counted, began while there was still time to hear it.
  claim every animal in @animals {
    every call in animal.calls { call.start < sunrise }
  }
  // No call of the player's lasts more than eight seconds.
  claim if @voice is some(call) { call.pitches.size * step_length <= 8000 }
  claim every call in @player_calls { call.pitches.size * step_length <= 8000 }
  // Only the invited animal answers a call, and only a call that resembles its own.
  claim every animal in @animals {
    every number: Int {
      if animal.has_taken_up(number) { @answerers.get(number) == animal.species }
    }
  }
  claim every number, species in @answerers {
    0 <= number < @player_calls.size and resembles(@player_calls[number], species)
  }
  // No moment at which an animal is calling is part of a solo.
  claim every solo in @solos.all {
    every animal in @animals {
      every call in animal.calls { max(solo.start, call.start) >= min(solo.end, call.end) }
    }
  }
  // A solo goes on only while the call that began it does, and keeps pace with the clock.
  claim every solo in @solos.all { solo.end <= @now }
  claim if @solos.is_going_on {
    @solos.all.last() is some(solo) and @voice?.start == solo.start and solo.end == @now
  }
  // The beat is never over half a second late, and the player is expected one interval after their
  // last call began.
  claim if @rhythm.beat is some(beat) {
    @now <= beat.expected_at + 500
      and @player_calls.size >= 3
      and beat.expected_at - beat.interval
        == (@voice?.start else @player_calls[@player_calls.size - 1].start)
  }

pub fn Chorus.new(seed: Int) -> Chorus {
  Chorus { animals: Species.all.map(species => Animal(species)), rng: random.new(seed) }
}

pub fn Chorus.animal(self, species: Species) -> read Animal { @animals[Int(species)] }

pub fn Chorus.is_over(self) -> Bool { @now >= sunrise }

// How many of the animals have answered the player.
pub fn Chorus.answering_count(self) -> Int { @animals.count(animal => animal.answer_count() > 0) }

// The player has one voice, so this does nothing in the middle of a call.
pub fn Chorus.start_call(edit self, pitch: Pitch) {
  spec is_new = (old @voice) is none and old @now < sunrise
  spec is_on_beat = (old @rhythm.beat) is some(beat) and -500 <= old @now - beat.expected_at <= 500

  // An on-beat call keeps the beat and begins a solo. Any other ends the beat, and begins none.
  claim if is_new and is_on_beat {
    @rhythm.beat?.interval == old @rhythm.beat?.interval
      and @solos.is_going_on
      and @solos.all == old @solos.all + [Solo { start: @now, end: @now }]
  }

  claim if is_new and not is_on_beat { @rhythm.beat is none and identical(@solos, old @solos) }

  if @voice is not none or @is_over() { return }
  @voice = PlayerCall(@now, pitch)
  @rhythm.start_call(@now)

  // Only a call that's on the beat leaves the player with one.
  if @rhythm.beat is not none { @solos.begin(@now) }
}

pub fn Chorus.bend_call(edit self, pitch: Pitch) {
  if edit @voice is some(call) { call.bend(pitch) }
}

pub fn Chorus.end_call(edit self) {
  // A call is recorded just once, so it can't draw a second answer under another number.
  claim @voice is none
  claim if (old @voice) is some(made) {
    @player_calls == old @player_calls + [made]
  } else {
    identical(self, old self)
  }

  // A beat is kept, or else set by the last three calls, unless the next call is already overdue.
  claim if (old @voice) is some(made) {
    interval = (old @rhythm.beat?.interval) else steady_pace(@player_calls)
    if interval is some(kept) and @now <= made.start + kept + 500 {
      @rhythm.beat is some(beat) and beat.interval == kept and beat.call_length == @now - made.start
    } else {
      @rhythm.beat is none
    }
  }

  claim @solos.all == old @solos.all

  // No sleeper is asked to answer.
  claim if @answerers.get(old @player_calls.size) is some(chosen) {
    old @animal(chosen).is_awake(@now)
  }

  // If the call resembles that of any animal that's awake, the nearest of those owes its tune back.
  // At worst it has just begun a call, is drowned out as that ends, and takes 900 ms to recover.
  claim if (old @voice) is some(made) {
    every imitated: Species {
      if old @may_answer(made, imitated) {
        @answerers.get(old @player_calls.size) is some(chosen)
          and old @may_answer(made, chosen)
          and distance(made, chosen) <= distance(made, imitated)
          and @animal(chosen).owes(Answer(old @player_calls.size, made))
          and @answers_by(chosen, old @player_calls.size, @now + chosen.length + 900)
      }
    }
  }

  call = @voice.take() else return
  number = @player_calls.size
  @player_calls.push(call)
  @rhythm.end_call(@now, @player_calls)
  @solos.finish()
  @audience = @awake()
  species = @answerer_of(call) else return
  @answerers[number] = species
  @animals[Int(species)].invite(@now, Answer(number, call))
}

fn Chorus.awake(self) -> List<Species> {
  Species.all.filter(species => @animal(species).is_awake(@now))
}

fn Chorus.answerer_of(self, call: PlayerCall) -> Species? {
  claim if result is some(species) { @may_answer(call, species) }
  claim every other: Species {
    if @may_answer(call, other) {
      result is some(species) and distance(call, species) <= distance(call, other)
    }
  }

  nearest = try most_alike(call, @awake())
  if resembles(call, nearest) { nearest } else { none }
}

// Takes as many whole steps as fit before `time`, and stops at sunrise.
pub fn Chorus.advance_to(edit self, time: Int) {
  // The clock does move on, and no further than it's asked to.
  claim @now > time - step_length or @now >= sunrise
  claim old @now <= @now <= max(old @now, time)

  // Nobody is passed over. An animal calls before its patience runs out, or as it does.
  claim if old @now < @now < sunrise {
    every animal in @animals { animal.has_patience_at(@now) }
  }

  // The player's call grows with the clock, so the limit on its length is a limit in time.
  claim if @voice is some(call) {
    (old @voice) is some(earlier)
      and (call.pitches.size - earlier.pitches.size) * step_length == @now - old @now
  }

  // While the player is silent, every habit fades by one in each step.
  claim if (old @voice) is none {
    every band: Band {
      @habits.strength(band) * step_length
        == max((old @habits.strength(band)) * step_length - (@now - old @now), 0)
    }
  }

  // While the player is silent, only being late ends their beat.
  claim if (old @voice) is none
      and (old @rhythm.beat) is some(beat)
      and @now <= beat.expected_at + 500 {
    @rhythm.beat == beat
  }

  // Only a later call of the player's can stop an answer from coming in time.
  claim if @player_calls.size == old @player_calls.size { @keeps_promises_of(old self) }

  while @now + step_length <= time and not @is_over() {
    invariant old @now <= @now <= max(old @now, time)
    invariant if old @now < @now < sunrise {
      every animal in @animals { animal.has_patience_at(@now) }
    }

    invariant if @voice is some(call) {
      (old @voice) is some(earlier)
        and (call.pitches.size - earlier.pitches.size) * step_length == @now - old @now
    }

    invariant if (old @voice) is none and (old @rhythm.beat) is some(beat) {
      @rhythm.beat == beat or @now > beat.expected_at + 500
    }

    // The prover can find these three by itself, but then takes three times as long.
    invariant if (old @voice) is none {
      every band: Band {
        @habits.strength(band) * step_length
          == max((old @habits.strength(band)) * step_length - (@now - old @now), 0)
      }
    }

    invariant @player_calls.size >= old @player_calls.size
    invariant if @player_calls.size == old @player_calls.size { @keeps_promises_of(old self) }

    @step()
  }
}

fn Chorus.step(edit self) {
  // A solo grows by every step in which no animal is calling, and never changes once it's over.
  spec is_quiet = every animal in old @animals {
    every call in animal.calls { not call.is_sounding(old @now) }
  }

  claim if old @solos.is_going_on and is_quiet {
    @solos.all.last()?.end == @now and @solos.is_going_on == (@voice is not none)
  }

  claim @solos.all.size == old @solos.all.size
  claim every i, solo in old @solos.all {
    @solos.all[i] == solo or (old @solos.is_going_on and i == @solos.all.size - 1)
  }

  claim @player_calls.size >= old @player_calls.size
  claim if @player_calls.size == old @player_calls.size { @keeps_promises_of(old self) }

  @solos.step(@caller())
  @now += step_length
  @rhythm.lapse_if_late(@now)
  @step_player()
  if not @is_over() { @step_animals() }
}

// Of the animals that are calling, this is the one with the lowest voice.
fn Chorus.caller(self) -> Species? {
  @animals.first_where(animal => animal.call_at(@now) is not none)?.species
}

fn Chorus.step_player(edit self) {
  @habits.step(@player_band())
  length = @voice?.length() else return
  if length >= longest_breath or @is_over() {
    @end_call()
  } else if edit @voice is some(call) {
    call.hold()
  }
}

// The animals take turns, so that two of them can't both take the same opening.
fn Chorus.step_animals(edit self) {
  proved require not @is_over()

  claim every turn in 0..@animals.size { @took_turn_rightly(turn, old @animals) }
  claim every turn, animal in @animals { animal.is_punctual(old @animals[turn], @now) }
  claim every animal in @animals { animal.has_patience_at(@now) }

  for at, species in Species.all {
    invariant @now == old @now
    invariant every turn in at..@animals.size { identical(@animals[turn], old @animals[turn]) }
    invariant every turn in 0..at { @took_turn_rightly(turn, old @animals) }
    invariant every turn in 0..at { @animals[turn].is_punctual(old @animals[turn], @now) }
    invariant every turn in 0..at { @animals[turn].has_patience_at(@now) }

    @give_turn(species)
  }
}

fn Chorus.give_turn(edit self, species: Species) {
  proved require not @is_over()

  claim @around(species, old @animals).justifies(old @animal(species).calls, @animal(species).calls)

  heard = @heard_by(species)
  @animals[Int(species)].act(@now, heard, edit @rng)
}

fn Chorus.player_band(self) -> Band? { @voice.map(call => band_of(call.latest_pitch())) }

fn Chorus.heard_by(self, listener: Species) -> Soundscape {
  spec around = @around(listener, @animals)
  claim around.sounds_like(result)

  var heard = Soundscape { player: @player_band(), habits: @habits, beat: @rhythm.beat }
  for at, other in @animals {
    invariant heard.player == @player_band() and heard.habits == @habits
    invariant heard.beat == @rhythm.beat
    invariant heard.voices.size == @animals[..at].count(animal => around.hears(animal))
    invariant every band: Band {
      heard.noise(band)
        == around.player_noise(band) + @animals[..at].sum(animal => around.noise_from(animal, band))
    }

    invariant every band: Band {
      heard.perches.has(band) == any animal in @animals[..at] { around.is_neighbor(animal, band) }
    }

    if other.species == listener or not other.is_awake(@now) { continue }
    heard.perches.push(other.perch)
    if other.call_at(@now) is some(call) { heard.voices.push(call.band) }
  }

  heard
}

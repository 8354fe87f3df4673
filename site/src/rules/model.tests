// A plain model of the whole morning, which the chorus has to match at every step. It has its own
// copy of each rule and number. It shares only the table of species, shape_of and the dice.
import random { Rng }
import ./animal { Animal, Mood }
import ./chorus { Chorus }
import ./pitch { Pitch, nearest_pitch }
import ./shape { shape_of }
import ./species { Species }

data Song { by: Species, band: Int, start: Int, end: Int, waited: Int, answers: Int? }

// `drowned_for` is how long its call has been drowned out without a break.
data Singer {
  species: Species,
  perch: Int,
  ready_at: Int,
  idle_mood: Mood = :asleep,
  owes: Int? = none,
  drowned_for: Int = 0,
}

// `voice` is empty while the player is silent, and `tunes` has the calls they've finished. `starts`
// has the time at which each of their calls began, and `beat` is the interval of their beat.
// `on_beat_calls` has the start and the end of each one that's over.
data Model {
  now: Int = 0,
  singers: List<Singer>,
  songs: List<Song> = [],
  voice: List<Pitch> = [],
  tunes: List<List<Pitch>> = [],
  starts: List<Int> = [],
  last_length: Int = 0,
  beat: Int? = none,
  on_beat_calls: List<(Int, Int)> = [],
  is_on_beat: Bool = false,
  habits: [Int; 17] = [0; 17],
  rng: Rng,
}

fn Model.new(seed: Int) -> Model {
  singers =
    Species.all.map(species => Singer { species, perch: species.home, ready_at: species.wakes_at })
  Model { singers, rng: random.new(seed) }
}

fn Model.song_of(self, species: Species) -> Int? {
  @songs.find_where(song => song.by == species and song.end > @now)
}

fn Model.mood(self, singer: Singer) -> Mood {
  if @song_of(singer.species) is some(at) {
    return if @songs[at].answers is none { :calling } else { :answering }
  }

  if @now >= singer.ready_at { :waiting } else { singer.idle_mood }
}

fn Model.rivals(self, listener: Species) -> List<Song> {
  @songs.filter(song => song.by != listener and song.end > @now)
}

fn Model.noise(self, listener: Species, band: Int) -> Int {
  from_player = @voice.last().map(pitch => max(3 - (pitch / 500 - band).abs(), 0)) else 0
  from_player + @rivals(listener).sum(song => max(2 - (song.band - band).abs(), 0))
}

fn Model.best_band(self, species: Species) -> Int {
  neighbors = @singers.filter(other => other.species != species and @mood(other) != :asleep)
  var ranking = List<(Int, Int, Int)>()
  for band in species.lowest..=species.highest {
    from_neighbor = if neighbors.any(other => other.perch == band) { 200 } else { 0 }
    crowding = 1000 * @noise(species, band) + @habits[band] + from_neighbor
    ranking.push((crowding, (band - species.home).abs(), band))
  }

  ranking.sorted()[0].2
}

fn Model.has_opening(self, species: Species) -> Bool {
  has_room = match @expected_at() {
    some(expected) => @voice.is_empty() and @now + species.length <= expected - 500
    none => @rivals(species).size < 3
  }

  has_room and @noise(species, @best_band(species)) == 0
}

fn Model.hurries(self, singer: Singer) -> Bool {
  expected = @expected_at() else return false
  last = @songs.last_where(song => song.by == singer.species) else return false
  put_off = singer.ready_at + singer.species.patience
  overlap = min(put_off + singer.species.length, expected + @last_length + 500)
    - max(put_off, expected - 500)
  overlap > 0 and singer.owes is none and @now - last.end >= 900
}

fn Model.take_turn(edit self, species: Species) {
  var singer = @singers[Int(species)]
  if @song_of(species) is some(at) {
    singer.drowned_for = if @noise(species, singer.perch) >= 3 {
      singer.drowned_for + 20
    } else {
      0
    }

    if singer.drowned_for == 240 {
      @songs[at].end = @now
      singer = Singer {
        ..singer,
        perch: @best_band(species),
        ready_at: @now + 900,
        idle_mood: :drowned_out,
      }
    }
  } else if @now >= singer.ready_at or @hurries(singer) {
    (band, end) = (@best_band(species), @now + species.length)
    waited = if @now < singer.ready_at { 0 } else { @now - singer.ready_at }
    if @has_opening(species) or waited >= species.patience or singer.owes is not none {
      @songs.push(Song { by: species, band, start: @now, end, waited, answers: singer.owes })
      rest = species.rest * @rng.between(75, 125) / 100
      singer = Singer { species, perch: band, ready_at: end + rest, idle_mood: :resting }
    }
  } else if singer.idle_mood == :asleep and @noise(species, species.home) >= 3 {
    singer.ready_at = @now
  }

  @singers[Int(species)] = singer
}

fn Model.last_start(self) -> Int { @starts[@starts.size - 1] }

fn Model.expected_at(self) -> Int? { @beat.map(interval => @last_start() + interval) }

fn Model.start_call(edit self) {
  if @expected_at() is some(expected) and not (expected - 500 <= @now <= expected + 500) {
    @beat = none
  }

  @is_on_beat = @beat is not none
  @starts.push(@now)
}

fn Model.learn_beat(edit self) {
  @last_length = @now - @last_start()
  if @beat is not none or @starts.size < 3 { return }
  gaps = [2, 1].map(back => @starts[@starts.size - back] - @starts[@starts.size - back - 1])
  if gaps.all(gap => 3000 <= gap <= 12_000) and -500 <= gaps[0] - gaps[1] <= 500 { @beat = gaps[1] }
}

fn Model.end_call(edit self) {
  tune = replace(edit @voice, [])
  if tune.is_empty() { return }
  @tunes.push(tune)
  if @is_on_beat { @on_beat_calls.push((@last_start(), @now)) }
  @learn_beat()
  (average, length) = (tune.sum(pitch => Int(pitch)) / tune.size, 20 * tune.size)
  alike = Species.all.filter(
    species => @mood(@singers[Int(species)]) != :asleep
      and species.lowest <= average / 500 <= species.highest
      and species.shape == shape_of(tune)
      and species.length / 2 <= length <= species.length * 2
  )

  nearest = alike.min_by(species => (average - (500 * species.home + 250)).abs()) else return
  free_at = @song_of(nearest).map(at => @songs[at].end) else @now
  edit singer = @singers[Int(nearest)]
  singer.owes = @tunes.size - 1
  singer.ready_at = min(singer.ready_at, free_at + 400)
}

// The player calls at `pitch`, or is silent, and then one step goes by.
fn Model.step(edit self, pitch: Pitch?) {
  if @now == 240_000 { return }
  if pitch is some(latest) {
    if @voice.pop() is none { @start_call() }
    @voice.push(latest)
  } else {
    @end_call()
  }

  @now += 20
  for band, edit habit in @habits {
    habit = max(habit - 1, 0)
    away = pitch.map(latest => (latest / 500 - band).abs())
    if away == 0 { habit = min(habit + 50, 2500) }
    if away == 1 and habit < 1250 { habit = min(habit + 25, 1250) }
  }

  if @voice.size == 400 or @now == 240_000 {
    @end_call()
  } else if pitch is some(latest) {
    @voice.push(latest)
  }

  if @expected_at() is some(expected) and @now - expected > 500 { @beat = none }
  if @now == 240_000 { return }
  for species in Species.all { @take_turn(species) }
}

// The solos are found afterward, from the record of the songs.
fn Model.solos(self) -> List<(Int, Int)> {
  var calls = copy @on_beat_calls
  if @is_on_beat and not @voice.is_empty() { calls.push((@last_start(), @now)) }
  calls.map(((start, end)) => {
    heard = @songs.filter(song => song.start < end and song.end > start)
    (start, heard.map(song => max(song.start, start)).min() else end)
  })
}

fn Model.score(self) -> Int {
  total = @solos().map(((start, end)) => end - start).filter(length => length >= 1000).sum()
  total - total % 100
}

// Nothing else in the model knows how wide an answer is sung.
fn Model.answer_pitch(self, song: Song, step: Int) -> F64? {
  tune = @tunes[try song.answers]
  (lowest, highest) = (F64(try tune.min()), F64(try tune.max()))
  (floor, ceiling) = (F64(500 * song.by.lowest), F64(500 * song.by.highest + 499))
  if highest - lowest > ceiling - floor {
    return floor + (ceiling - floor) * (F64(tune[step]) - lowest) / (highest - lowest)
  }

  var shift = F64(500 * song.band + 250) - (lowest + highest) / 2.0
  if lowest + shift < floor { shift = floor - lowest }
  if highest + shift > ceiling { shift = ceiling - highest }
  F64(tune[step]) + shift
}

fn songs_in(chorus: Chorus, species: Species) -> List<Song> {
  chorus.animal(species).calls.map(call => Song {
    by: call.species,
    band: call.band,
    start: call.start,
    end: call.end,
    waited: call.waited,
    answers: call.answer?.to,
  })
}

data Pair { chorus: Chorus, model: Model }

fn Pair.new(seed: Int) -> Pair { Pair { chorus: Chorus(seed), model: Model(seed) } }

fn Pair.step(edit self, pitch: Pitch?) {
  match pitch {
    some(first) if @chorus.voice is none => @chorus.start_call(first)
    some(next) => @chorus.bend_call(next)
    none => @chorus.end_call()
  }

  @chorus.advance_to(@chorus.now + 20)
  @model.step(pitch)

  expect (@chorus.now, @chorus.player_calls.size) == (@model.now, @model.tunes.size)
  expect @chorus.rhythm.beat?.expected_at == @model.expected_at()
  for band, habit in @model.habits { expect @chorus.habits.strength(band) == habit }
  for singer in @model.singers {
    animal = @chorus.animal(singer.species)
    expect songs_in(@chorus, singer.species)
      == @model.songs.filter(song => song.by == singer.species)
    expect animal.perch == singer.perch
    expect animal.mood(@chorus.now) == @model.mood(singer)
  }
}

type Wobble = Int where 0 <= it <= 30

// To chase an animal is to call wherever it sits. A mimic's `pace` makes its call from about a
// third as long as the animal's to over twice as long. To keep time is to make several calls
// about 20 * (140 + `period`) ms apart, each up to `wobble` steps off.
type Move =
  | stay_quiet(steps: u8)
  | slide(from: Pitch, to: Pitch, steps: u8)
  | chase(Species, steps: u8)
  | mimic(Species, detune: i8, pace: u8)
  | keep_time(pitch: Pitch, period: u8, steps: u8, wobble: Wobble)

fn Pair.play(edit self, move: Move) {
  match move {
    :stay_quiet(steps) => for _ in 0..steps { @step(none) }
    :slide(from, to, steps) => for i in 0..Int(steps) { @step(from + (to - from) * i / steps) }
    :chase(species, steps) => for _ in 0..steps { @step(500 * @chorus.animal(species).perch) }
    :mimic(species, detune, pace) => {
      steps = species.length / 20 * (50 + Int(pace)) / 140
      lowest = F64(500 * species.home + 8 * Int(detune))
      @step(none)
      for i in 0..steps {
        @step(nearest_pitch(lowest + 600.0 * species.shape.height_at(F64(i) / F64(steps))))
      }

      @step(none)
    }
    :keep_time(pitch, period, steps, wobble) => for off in [0, 0, 1, -1, 1] {
      for i in 0..140 + Int(period) + off * wobble {
        @step(if i <= steps { pitch } else { none })
      }
    }
  }

  expect @chorus.solos.all.map(solo => (solo.start, solo.end)) == @model.solos()
  expect @chorus.solos.score() == @model.score()
  for song in @model.songs { @compare_answer(song) }
}

// Compares the middle of each step of the tune.
fn Pair.compare_answer(self, song: Song) {
  steps = @model.tunes[song.answers else return].size
  call = @chorus.animal(song.by).calls.first_where(call => call.start == song.start)
  for step in 0..steps {
    time = song.start + song.by.length * (2 * step + 1) / (2 * steps)
    expected = @model.answer_pitch(song, step) else panic("the song is an answer")
    expect call.map(sung => F64(sung.pitch_at(time)).is_near(expected, 1.0)) == true
  }
}

type Moves = List<Move> where it.size <= 12

test "the chorus matches the model, whatever the player does" (seed: u8, moves: Moves) {
  var pair = Pair(seed)
  for move in moves { pair.play(move) }
  pair.play(:stay_quiet(200))
}

// Generated lists of moves are over before most of the animals have woken.
test "the chorus matches the model through a whole busy morning" {
  seed = each(0..6)
  var pair = Pair(seed), rng = random.new(100 + seed)
  while not pair.chorus.is_over() {
    (species, amount) = (Species.all[rng.below(8)], u8(rng.below(256)))
    pair.play(match rng.below(4) {
      0 => :stay_quiet(amount)
      1 => :slide(rng.below(8500), rng.below(8500), amount)
      else => :mimic(species, i8(rng.between(-128, 127)), amount)
    })

    // Chasing an animal that has just been imitated drowns out its answer.
    if rng.below(2) == 0 { pair.play(:chase(species, 60)) }
  }

  // The morning has to have tried the rarer rules.
  songs = pair.model.songs
  expect songs.count(song => song.answers is not none) >= 10
  expect songs.any(song => song.answers is not none and song.end < song.start + song.by.length)
  expect songs.any(song => song.waited >= song.by.patience)
}

// Only a hurry brings a plain call this soon after a whole one.
fn has_hurried(animal: Animal) -> Bool {
  for i in 1..animal.calls.size {
    (last, next) = (animal.calls[i - 1], animal.calls[i])
    if next.start - last.end < 1500 and next.answer is none and not last.was_broken_off() {
      return true
    }
  }

  false
}

test "the chorus matches the model through a whole morning of keeping and losing the beat" {
  seed = each(0..4)
  var pair = Pair(seed), rng = random.new(200 + seed), beats = 0
  while not pair.chorus.is_over() {
    (period, steps) = (u8(rng.below(256)), u8(rng.below(160)))
    pair.play(:keep_time(rng.below(8500), period, steps, rng.below(31)))
    if pair.model.beat is not none { beats += 1 }
    pair.play(:mimic(Species.all[rng.below(8)], 0, 90))
  }

  // The morning has to have tried the rules of the beat.
  expect beats >= 2 and pair.model.score() > 0
  expect pair.chorus.solos.all.any(solo => solo.broken_by is not none)
  expect pair.chorus.animals.any(has_hurried)
}

test "the morning is the same at any frame rate" (seed: u8, frames: List<u8>) {
  var (by_frames, at_once) = (Chorus(seed), Chorus(seed))
  var time = 0
  by_frames.start_call(2750)
  at_once.start_call(2750)
  for frame in frames {
    time += frame
    by_frames.advance_to(time)
    expect by_frames.now == min(time / 20 * 20, 240_000)
  }

  at_once.advance_to(time)
  expect by_frames.animals == at_once.animals and by_frames.voice == at_once.voice
}

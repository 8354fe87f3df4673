import ./animal { resting }
import ./performing { after_calls, call, sing }
import ./pitch { middle_of, nearest_pitch }

// It's 46 s. The player has a beat of 6 s, calls for 2 s and is expected at 50 s, so the kept time
// is 49.5 to 52.5 s. All but the given animals rest until sunrise.
//
// Other files' tests share this, but it has to be here, since it sets Chorus's readonly fields.
pub fn expected_at_50(animals: [Animal]) -> Chorus {
  var chorus = after_calls([32_000, 38_000, 44_000])
  chorus.habits = Habits()
  chorus.animals = Species.all.map(species => resting(species, 40_000, sunrise))
  for animal in animals { chorus.animals[Int(animal.species)] = animal }
  chorus
}

fn pass(edit chorus: Chorus, time: Int) { chorus.advance_to(chorus.now + time) }

fn bands_since(chorus: Chorus, species: Species, time: Int) -> Set<Band> {
  Set.of(chorus.animal(species).calls.filter(call => call.start >= time).map(call => call.band))
}

test "left alone, each animal keeps to its home band until the sun is up" {
  var chorus = Chorus(1)
  chorus.advance_to(999_999)
  expect chorus.now == 240_000 and chorus.is_over()
  for animal in chorus.animals {
    expect animal.calls.size >= 20
    expect animal.calls.all(call => call.band == animal.species.home and not call.was_broken_off())
  }
}

test "the owl keeps out of a band that the player favors, and comes home once that's forgotten" {
  var chorus = Chorus(each(1, 2, 3))
  for start in 40_000..70_000 by 5000 { call(edit chorus, start, 2000, pitch: middle_of(5)) }
  chorus.advance_to(70_000)

  away = bands_since(chorus, :owl, 42_000)
  expect away.size > 0 and not away.has(5)

  chorus.advance_to(200_000)
  expect bands_since(chorus, :owl, 170_000) == Set.of([Band(5)])
}

test "the player's call records each step's pitch, and can't be started twice" {
  var chorus = Chorus(1)
  chorus.bend_call(1)
  chorus.start_call(1000)
  pass(edit chorus, 40)
  chorus.start_call(7000)
  chorus.bend_call(1600)
  chorus.end_call()
  chorus.end_call()
  expect chorus.player_calls.map(call => call.pitches) == [[1000, 1000, 1600]]
  expect (chorus.player_calls[0].end(), chorus.player_calls[0].average_pitch()) == (60, 1200)
}

test "a call ends when the player runs out of breath, or at sunrise" {
  var chorus = Chorus(1)
  chorus.start_call(1000)
  chorus.advance_to(239_000)
  chorus.start_call(1000)
  chorus.advance_to(241_000)
  chorus.start_call(1000)
  expect chorus.voice is none
  expect chorus.player_calls.map(call => call.length()) == [8000, 1000]
}

test "an animal hears the player and the others who are awake, but not itself" {
  var chorus = Chorus(1)
  chorus.advance_to(2000)
  chorus.start_call(5100)
  expect chorus.heard_by(:owl) == Soundscape { voices: [3], perches: [3], player: 10 }
  expect chorus.heard_by(:toad) == Soundscape { voices: [], perches: [5], player: 10 }
}

test "a sliding call drowns out, crowds and builds a habit where it is, and not where it began" {
  var chorus = Chorus(1)
  chorus.advance_to(600)
  chorus.start_call(middle_of(12))
  pass(edit chorus, 20)
  chorus.bend_call(middle_of(5))
  pass(edit chorus, 1180)

  // The owl has fled to the toad's home, and the toad finds its opening in band 2.
  owl = chorus.animal(:owl)
  expect owl.calls.map(call => (call.band, call.start, call.end)) == [(5, 400, 860)]
  expect (owl.perch, owl.mood(1800)) == (3, :waiting)
  expect (chorus.habits.strength(5), chorus.habits.strength(12)) == (2500, 0)
  expect chorus.heard_by(:bat)
    == Soundscape { voices: [2], perches: [2, 3], player: 5, habits: chorus.habits }
}

// A tune of the animal's shape, 800 cents from top to bottom.
fn imitation(species: Species, around: Pitch, length: Int) -> List<Pitch> {
  steps = length / 20
  heights = List.filled_by(steps + 1, step => species.shape.height_at(F64(step) / F64(steps)))
  heights.map(height => nearest_pitch(F64(around) + 800.0 * (height - 0.5)))
}

fn answers_to(chorus: Chorus, number: Int) -> List<Species> {
  chorus.animals
    .flat_map(animal => animal.calls.filter(call => call.answers(number)))
    .map(call => call.species)
}

test "each animal answers an imitation of its call" {
  species = Species.all[each(0..8)]
  var chorus = Chorus(1)
  sing(edit chorus, 40_000, imitation(species, middle_of(species.home), species.length))
  pass(edit chorus, 4000)
  expect answers_to(chorus, 0) == [species]
}

test "of two animals that a call resembles, only the nearer one that's awake answers" {
  var chorus = Chorus(1)
  for start in [10_000, 40_000] { sing(edit chorus, start, imitation(:bat, 5600, 800)) }
  pass(edit chorus, 20_000)
  expect answers_to(chorus, 0) == [:bat]
  expect answers_to(chorus, 1) == [:ladderbill]
}

test "an animal that's imitated in the middle of its call finishes before it answers" {
  var chorus = after_calls([1600], length: 500, pitch: middle_of(1))
  chorus.advance_to(4000)
  calls = chorus.animal(:toad).calls
  expect calls.map(call => (call.start, call.end, call.answers(0)))
    == [(1600, 2500, false), (2900, 3800, true)]
}

test "an animal that's imitated twice before it has begun answers only the later call" {
  var chorus = after_calls([1600], length: 500, pitch: middle_of(1))

  // The second call is level too, but steps up by 200 cents so that its tune can be told apart.
  sing(edit chorus, 2100, List.filled(13, Pitch(600)) + List.filled(13, Pitch(800)))
  expect [0, 1].all(number => chorus.answerers.get(number) == :toad)

  pass(edit chorus, 20_000)
  expect answers_to(chorus, 0) == [] and answers_to(chorus, 1) == [:toad]
  answer = chorus.animal(:toad).calls[1]
  expect [answer.start, answer.end].map(time => answer.pitch_at(time) - middle_of(answer.band))
    == [-100, 100]
}

test "an animal that's imitated again once it has begun answers both calls, and counts as one" {
  var chorus = after_calls([2600, 3100], length: 500, pitch: middle_of(1))
  pass(edit chorus, 20_000)
  expect answers_to(chorus, 0) == [:toad] and answers_to(chorus, 1) == [:toad]
  expect chorus.answering_count() == 1
}

test "an animal that's drowned out while it owes an answer gives it once it has recovered" {
  var chorus = after_calls([1600], length: 500, pitch: middle_of(1))
  call(edit chorus, 2100, 300, pitch: middle_of(3))
  chorus.advance_to(5000)
  expect chorus.animal(:toad).calls.map(call => (call.start, call.end, call.answers(0)))
    == [(1600, 2340, false), (3240, 4140, true)]
}

// In this morning, the toad is waiting for a gap as the sun comes up.
test "an imitation that's held until sunrise is too late for an answer" {
  chorus = after_calls([239_100], length: 2000, pitch: middle_of(3))
  expect resembles(chorus.player_calls[0], :toad)
  expect chorus.answering_count() == 0
}

test "nobody answers a call that's like no animal's" {
  var chorus = after_calls([40_000], length: 1300, pitch: middle_of(9))
  pass(edit chorus, 10_000)
  expect answers_to(chorus, 0) == []
}

type Move = stay_quiet(steps: u8) | drone(band: Band, steps: u8) | mimic(Species)

test "whatever the player does, nobody is kept waiting beyond their patience" (
  seed: u8,
  moves: List<Move>,
) {
  var chorus = Chorus(seed)
  for move in moves {
    match move {
      :stay_quiet(steps) => pass(edit chorus, Int(steps) * 20)
      :drone(band, steps) => call(edit chorus, chorus.now, Int(steps) * 40, pitch: middle_of(band))
      :mimic(species) =>
        sing(edit chorus, chorus.now, imitation(species, middle_of(species.home), species.length))
    }
  }

  pass(edit chorus, 4000)
  for animal in chorus.animals {
    species = animal.species
    for i in 1..max(animal.calls.size, 1) {
      silence = animal.calls[i].start - animal.calls[i - 1].end
      expect 0 < silence <= species.rest * 5 / 4 + species.patience + step_length
    }
  }
}

// When each of the animal's new calls began, and how long it had waited.
fn entrances(chorus: Chorus, species: Species) -> List<(Int, Int)> {
  chorus.animal(species).calls[1..].map(call => (call.start, call.waited))
}

test "with a beat, the owl calls if it can finish by the kept time, even beside three others" {
  others = [Species.howler, :wren, :cicada].map(species => resting(species, 40_000, 46_600))
  var chorus = expected_at_50(others + [resting(:owl, 44_000, 48_100)])
  chorus.advance_to(48_100)
  expect entrances(chorus, :owl) == [(48_100, 0)]
  expect chorus.animals.count(animal => animal.mood(48_100) == :calling) == 4
}

test "if it can't finish by then, it waits until the player's call is over" {
  var chorus = expected_at_50([resting(:owl, 44_000, 48_200)])
  call(edit chorus, 50_000, 2000)
  chorus.advance_to(53_000)
  expect entrances(chorus, :owl) == [(52_020, 3820)]
}

test "an animal that was making room calls as soon as the beat has lapsed" {
  var chorus = expected_at_50([resting(:owl, 44_000, 48_200)])
  chorus.advance_to(53_000)
  expect entrances(chorus, :owl) == [(50_520, 2320)]
}

test "patience runs out even in the kept time, and the player keeps their beat" {
  (ready_at, start) = each((50_200, 51_200), (49_800, 50_800))
  var chorus = expected_at_50([resting(:wren, 47_200, ready_at)])
  call(edit chorus, 50_000, 2000)
  expect entrances(chorus, :wren) == [(start, 1000)]
  expect chorus.rhythm.beat?.expected_at == 56_000
}

test "the wren hurries 0.9 s after its last call, which counts as no wait" {
  var chorus = expected_at_50([resting(:wren, 46_500, 49_500)])
  chorus.advance_to(49_500)
  expect entrances(chorus, :wren) == [(47_400, 0)]
}

// The wren has 1 s of patience, and calls for 1.6 s.
test "an animal hurries only if its call, put off for all of its patience, would be in the way" {
  (ready_at, start) = each((46_900, 46_900), (46_920, 46_020), (51_480, 46_020), (51_500, 52_020))
  var chorus = expected_at_50([resting(:wren, 44_000, ready_at)])
  call(edit chorus, 50_000, 2000)
  chorus.advance_to(53_000)
  expect entrances(chorus, :wren)[0].0 == start
}

test "a sleeper doesn't hurry" {
  var chorus = after_calls([4000, 9000, 14_000], length: 2000)
  chorus.advance_to(18_980)
  expect chorus.rhythm.beat?.expected_at == 19_000
  expect chorus.animal(:wren).mood(chorus.now) == :asleep
}

// Put off for the bat's 2 s of patience, either of these answers would be in the way.
test "an answer is neither hurried by the beat nor put off by it" {
  (imitated_at, start) = each((48_200, 48_600), (49_400, 49_800))
  var bat = resting(:bat, 44_000, sunrise), chorus = expected_at_50([])
  bat.invite(imitated_at, Answer(2, chorus.player_calls[2]))
  chorus.animals[Int(Species.bat)] = bat
  chorus.advance_to(50_000)
  expect entrances(chorus, :bat) == [(start, 0)]
}

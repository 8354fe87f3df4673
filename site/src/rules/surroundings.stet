// What's really going on around an animal, for the chorus's claims to judge its choices by. This is
// worked out from the calls themselves, and shares no sums or weights with soundscape.stet, so that
// one slip can't change both.
import ./animal { Animal }
import ./beat { Beat }
import ./call { Call }
import ./habits { Habits }
import ./pitch { Band, band_height }
import ./player_call { PlayerCall }
import ./soundscape { Soundscape }
import ./species { Species }

// `animals` includes the listener, and `voice` is the call that the player is making.
pub spec data Surroundings {
  listener: Species,
  now: Int,
  animals: [Animal],
  voice: PlayerCall?,
  habits: Habits,
  beat: Beat?,
}

// The player is heard where their voice is now, wherever the call began.
pub spec fn Surroundings.player_noise(self, band: Band) -> Int {
  call = @voice else return 0
  max(3 - (call.pitches[call.pitches.size - 1] / band_height - band).abs(), 0)
}

spec fn calls_within(animal: Animal, bands_away: Int, band: Band, now: Int) -> Bool {
  any call in animal.calls {
    call.start <= now < call.end and (call.band - band).abs() <= bands_away
  }
}

pub spec fn Surroundings.noise_from(self, other: Animal, band: Band) -> Int {
  if other.species == @listener { return 0 }
  if calls_within(other, 0, band, @now) { return 2 }
  if calls_within(other, 1, band, @now) { 1 } else { 0 }
}

pub spec fn Surroundings.hears(self, other: Animal) -> Bool {
  other.species != @listener and any call in other.calls { call.start <= @now < call.end }
}

pub spec fn Surroundings.is_neighbor(self, other: Animal, band: Band) -> Bool {
  other.species != @listener and other.is_awake(@now) and other.perch == band
}

pub spec fn Surroundings.noise(self, band: Band) -> Int {
  @player_noise(band) + @animals.sum(other => @noise_from(other, band))
}

pub spec fn Surroundings.crowding(self, band: Band) -> Int {
  is_settled = any other in @animals { @is_neighbor(other, band) }
  1000 * @noise(band) + @habits.strength(band) + (if is_settled { 200 } else { 0 })
}

pub spec fn Surroundings.is_open(self, band: Band, until: Int) -> Bool {
  @noise(band) == 0
    and (if @beat is some(beat) {
      @voice is none and until <= beat.expected_at - 500
    } else {
      @animals.count(other => @hears(other)) < 3
    })
}

// Whether `heard` gives the true answer to everything that an animal can ask it.
pub spec fn Surroundings.sounds_like(self, heard: Soundscape) -> Bool {
  heard.beat == @beat and every band: Band {
    heard.noise(band) == @noise(band)
      and heard.crowding(band) == @crowding(band)
      and every until: Int { heard.is_open(band, until) == @is_open(band, until) }
  }
}

// Whether the listener was right to do what it did at this moment, given its calls before and
// after.
pub spec fn Surroundings.justifies(self, before: [Call], after: [Call]) -> Bool {
  before.size <= after.size
    and (every i in 0..before.size {
      identical(after[i], before[i]) or @justifies_break(before[i], after[i])
    })
    and (every i in before.size..after.size {
      @justifies_band(after[i].band) and @justifies_start(after[i]) and @spares_player(after[i])
    })
}

// No band in its range is less crowded. And however crowding is weighed, it doesn't pass over a
// silent band for the one that the player is calling in.
spec fn Surroundings.justifies_band(self, band: Band) -> Bool {
  every other in @listener.lowest..=@listener.highest {
    @crowding(band) <= @crowding(other) and (@noise(other) > 0 or @player_noise(band) < 3)
  }
}

// It calls without an opening only to answer, or when its patience has run out.
spec fn Surroundings.justifies_start(self, call: Call) -> Bool {
  call.start == @now
    and (@is_open(call.band, call.end)
      or call.answer is not none
      or call.waited >= @listener.patience)
}

// While the player has a beat, a call that starts during theirs, or overlaps the kept time, is an
// answer or comes from an animal that's out of patience.
spec fn Surroundings.spares_player(self, call: Call) -> Bool {
  beat = @beat else return true
  (kept_from, kept_until) = (beat.expected_at - 500, beat.expected_at + beat.call_length + 500)
  is_in_the_way = @voice is not none or (call.start < kept_until and kept_from < call.end)
  not is_in_the_way or call.answer is not none or call.waited >= @listener.patience
}

// It breaks off only while its call is being drowned out.
spec fn Surroundings.justifies_break(self, whole: Call, broken: Call) -> Bool {
  @now < whole.end
    and @noise(whole.band) >= 3
    and identical(broken, Call { ..whole, end: broken.end })
    and broken.end == @now
}

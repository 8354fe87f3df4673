// The forest as one animal hears it, and how that animal chooses a band.
import ./beat { Beat }
import ./habits { Habits }
import ./pitch { Band }
import ./species { Species }

// This much noise in an animal's band drowns it out.
const drowning_noise = 3

// Unless the player has a beat, there's no opening in any band while this many animals are calling.
const most_voices = 3

const crowding_per_noise = 1000
const crowding_of_a_perch = 200

// `voices` has the band of each other animal that's calling, and `perches` has the band of each
// other animal that's awake. `player` is the player's band, while they're calling.
pub data Soundscape {
  voices: List<Band> = [],
  perches: List<Band> = [],
  player: Band? = none,
  habits: Habits = Habits(),
  beat: Beat? = none,
}

table animal_noise(bands_away: Int) -> Int {
  0    => 2
  1    => 1
  else => 0
}

table player_noise(bands_away: Int) -> Int {
  0    => 3
  1    => 2
  2    => 1
  else => 0
}

// How loud a band is at this moment.
pub fn Soundscape.noise(self, band: Band) -> Int {
  from_player = if @player is some(voice) { player_noise((voice - band).abs()) } else { 0 }
  from_player + @voices.sum(voice => animal_noise((voice - band).abs()))
}

// A band is crowded by the noise in it, by the player's habit of calling there, and by a neighbor
// who has settled there.
pub fn Soundscape.crowding(self, band: Band) -> Int {
  from_neighbor = if @perches.has(band) { crowding_of_a_perch } else { 0 }
  @noise(band) * crowding_per_noise + @habits.strength(band) + from_neighbor
}

// Whether there's an opening for a call that would go on `until` then.
pub fn Soundscape.is_open(self, band: Band, until: Int) -> Bool {
  // The chorus's claims ask this about every band and time, and would have to assume an answer.
  claim never panics

  if @noise(band) > 0 { return false }
  beat = @beat else return @voices.size < most_voices
  @player is none and until <= beat.kept_from()
}

pub fn Soundscape.drowns_out(self, band: Band) -> Bool { @noise(band) >= drowning_noise }

pub spec fn Soundscape.is_least_crowded(self, band: Band, species: Species) -> Bool {
  species.lowest <= band <= species.highest
    and every other in species.lowest..=species.highest { @crowding(band) <= @crowding(other) }
}

// Of bands that are equally crowded, this picks the one nearest home, and then the lower.
pub fn Soundscape.least_crowded(self, species: Species) -> Band {
  claim @is_least_crowded(result, species)

  // No habit is so strong that it drives an animal out of a silent band and into the player's
  // voice.
  claim if @player == result {
    every band in species.lowest..=species.highest { @noise(band) > 0 }
  }

  var best = species.lowest
  for band in species.lowest..=species.highest {
    is_nearer_home = (band - species.home).abs() < (best - species.home).abs()
    if @crowding(band) < @crowding(best)
        or (@crowding(band) == @crowding(best) and is_nearer_home) {
      best = band
    }
  }

  best
}

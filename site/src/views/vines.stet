// Each animal climbs a vine, and sits at the height of the band that it has chosen.
import ../morning
import ../rules/animal { Mood }
import ../rules/pitch { Band, middle_of }
import ../rules/species { Species }
import ../words
import ./figures { Figure }
import ./paths { percent_up }

// Animals this far apart in the list share a vine, and their ranges never meet.
const vine_count = 4

expect Species.all.all(
  species => species.highest < (Species.all.get(Int(species) + vine_count)?.lowest else 99)
)

fn percent_across(vine: Int) -> Int { 15 + 21 * (vine % vine_count) }

pub view Vines() {
  live now = morning.chorus.now

  <div class="vines" aria-hidden="true">
    for vine in 0..vine_count {
      <Vine number={vine}/>
    }
    for species in Species.all { <Leaves species={species}/> }
    for animal in morning.chorus.animals key animal.species {
      <Climber species={animal.species} perch={animal.perch} mood={animal.mood(@now)}/>
    }
  </div>
}

// Two stems that twine round each other.
view Vine(number: Int) {
  <svg
    class="vine"
    viewBox="-5 {number * 3} 10 100"
    preserveAspectRatio="none"
    style.left="{percent_across(number)}%"
  >
    <path d="M0 0 q6 7 0 14 {"t0 14 ".repeat(7)}"/>
    <path class="thin" d="M0 0 q-9 5 0 10 {"t0 10 ".repeat(10)}"/>
  </svg>
}

// A leaf to sit on for each band in the animal's range.
view Leaves(species: Species) {
  for band in species.lowest..=species.highest {
    <svg
      class="leaf voice-{species.name}"
      class.flipped={band % 2 == 0}
      viewBox="0 0 64 64"
      style.left="{percent_across(Int(species))}%"
      style.bottom="{percent_up(middle_of(band))}%"
    >
      <path d="M8 60 C18 50 40 50 49 56 C40 65 20 63 8 60Z"/>
      <path class="stalk" d="M16 58.5 Q34 56 49 56 C56 55 56 48 52 49"/>
    </svg>
  }
}

view Climber(species: Species, perch: Band, mood: Mood) {
  <div
    class="climber voice-{species.name}"
    class.sounding={mood is :calling | :answering}
    style.left="{percent_across(Int(species))}%"
    style.bottom="{percent_up(middle_of(perch))}%"
  >
    <Figure species={species} mood={mood}/>
    if mood is :waiting | :answering | :drowned_out {
      <span class="remark is-{mood.name}">{words.mood(mood)}</span>
    }
  </div>
}

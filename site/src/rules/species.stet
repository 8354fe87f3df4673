// The forest's eight invented animals, from the lowest voice to the highest.
import ./pitch { Band, Pitch, bottom_of, top_of }
import ./shape { Shape }

// An animal's range runs from its `lowest` band to its `highest`, and it likes `home` best. Its
// call lasts for `length` and is broken into `notes`. It takes about `rest` between calls, and then
// waits up to `patience` for an opening. These times, like all those in the rules, are in
// milliseconds.
pub table Species | title: Str | lowest: Band | home: Band | highest: Band | shape: Shape
    | notes: Int | length: Int | patience: Int | rest: Int | wakes_at: Int {
  howler     | "Ember Howler" | 0  | 1  | 3  | :arch     | 1 | 2400 | 1500 | 6000 | 8000
  toad       | "Barrel Toad"  | 1  | 3  | 5  | :level    | 3 | 900  | 4000 | 2600 | 1600
  owl        | "Moss Owl"     | 3  | 5  | 7  | :falling  | 2 | 1400 | 5000 | 4000 | 400
  dove       | "Velvet Dove"  | 6  | 7  | 9  | :dip      | 1 | 1300 | 3500 | 3400 | 13_000
  ladderbill | "Ladderbill"   | 7  | 9  | 12 | :rising   | 5 | 1300 | 2500 | 3600 | 25_000
  wren       | "Tinsel Wren"  | 9  | 11 | 13 | :wavering | 1 | 1600 | 1000 | 3000 | 19_000
  bat        | "Thimble Bat"  | 11 | 13 | 15 | :rising   | 1 | 500  | 2000 | 2200 | 4000
  cicada     | "Glass Cicada" | 14 | 15 | 16 | :level    | 1 | 2800 | 3000 | 5000 | 32_000
}

claim every species: Species { species.lowest <= species.home <= species.highest }

pub fn Species.lowest_pitch(self) -> Pitch { bottom_of(@lowest) }

pub fn Species.highest_pitch(self) -> Pitch { top_of(@highest) }

expect (Species.owl.lowest_pitch(), Species.owl.highest_pitch()) == (1500, 3999)

test "every band is within some animal's range" (band: Band) {
  expect Species.all.any(species => species.lowest <= band <= species.highest)
}

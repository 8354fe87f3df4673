// The words for numbers, moods and shapes, which several parts of the page share.
import ./rules/animal { Mood }
import ./rules/pitch { Pitch, hertz }
import ./rules/shape { Shape }
import ./rules/species { Species }

pub fn frequency(pitch: Pitch) -> Text {
  value = hertz(pitch).round()
  if value < 1000.0 { "{value.to_fixed(0)} Hz" } else { "{(value / 1000.0).to_fixed(1)} kHz" }
}

expect [0, 3600, 6000].map(pitch => frequency(pitch)) == ["55 Hz", "440 Hz", "1.8 kHz"]

pub fn mood(of: Mood) -> Text { of.name.replace("_", " ") }

pub fn seconds(milliseconds: Int) -> Text { "{(F64(milliseconds) / 1000.0).to_fixed(1)} s" }

pub fn range(species: Species) -> Text {
  "{frequency(species.lowest_pitch())} to {frequency(species.highest_pitch())}"
}

pub table how_to_draw(shape: Shape) -> Str {
  :level    => "keep level"
  :rising   => "slide up"
  :falling  => "slide down"
  :arch     => "go up then down"
  :dip      => "go down then up"
  :wavering => "wobble up and down"
}

// A countdown shows 0:00 only when it's over, so this rounds up.
pub fn clock(milliseconds: Int) -> Text {
  total = milliseconds.ceil_div(1000)
  "{total / 60}:{(total % 60).zero_pad(2)}"
}

expect [0, 20, 61_000, 240_000].map(clock) == ["0:00", "0:01", "1:01", "4:00"]

pub fn best(score: Int) -> Text { "Your best is {seconds(score)}." }

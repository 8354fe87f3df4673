// How the page puts numbers and events into words.
import ./rules/animal { Mood }
import ./rules/pitch { Pitch, hertz }

pub fn frequency(pitch: Pitch) -> Text {
  value = hertz(pitch).round()
  if value < 1000.0 { "{value.to_fixed(0)} Hz" } else { "{(value / 1000.0).to_fixed(1)} kHz" }
}

expect [0, 3600, 6000].map(pitch => frequency(pitch)) == ["55 Hz", "440 Hz", "1.8 kHz"]

pub fn mood(of: Mood) -> Text { of.name.replace("_", " ") }

// What each voice in the chorus sounds like at one moment.
import ../rules/call { Call }
import ../rules/chorus { Chorus }
import ../rules/pitch { Pitch, hertz }
import ../rules/species { Species }

// `brightness` adds overtones, `growl` roughens the voice, and `flutter` is how deeply it pulses.
pub data Timbre {
  brightness: F64 = 0.0,
  growl: F64 = 0.0,
  flutter: F64 = 0.0,
  flutter_hertz: F64 = 0.0,
}

// `pan` runs from -1 on the left to 1 on the right.
pub data Tone { hertz: F64, volume: F64, pan: F64 = 0.0, timbre: Timbre = Timbre {} }

table timbre_of(species: Species) -> Timbre {
  :howler     => Timbre { brightness: 5.0, growl: 1.0, flutter: 0.35, flutter_hertz: 23.0 }
  :toad       => Timbre { brightness: 3.2, growl: 0.15, flutter: 1.0, flutter_hertz: 31.0 }
  :owl        => Timbre { brightness: 0.45 }
  :dove       => Timbre { brightness: 0.6, flutter: 0.55, flutter_hertz: 17.0 }
  :ladderbill => Timbre { brightness: 0.9 }
  :wren       => Timbre { brightness: 0.15, flutter: 0.8, flutter_hertz: 14.0 }
  :bat        => Timbre { flutter: 1.0, flutter_hertz: 22.0 }
  :cicada     => Timbre { growl: 0.3, flutter: 0.95, flutter_hertz: 72.0 }
}

table pan_of(species: Species) -> F64 {
  :howler     => -0.2
  :toad       => 0.5
  :owl        => -0.6
  :dove       => 0.3
  :ladderbill => -0.4
  :wren       => 0.7
  :bat        => -0.7
  :cicada     => 0.4
}

// There's a place for each animal and then one for the player, which is none while they're silent.
pub fn tones_of(chorus: Chorus) -> List<Tone?> {
  var tones = chorus.animals.map(
    animal => animal.call_at(chorus.now).map(call => animal_tone(call, chorus.now))
  )
  tones.push(chorus.voice.map(call => player_tone(call.latest_pitch())))
  tones
}

fn animal_tone(call: Call, now: Int) -> Tone {
  pitch = call.pitch_at(now)

  // An answer is meant for the player, so it's louder than a call to the forest at large.
  nearness = if call.answer is none { 0.65 } else { 1.0 }
  Tone {
    hertz: hertz(pitch),
    volume: comfortable_volume(pitch) * nearness * call.loudness_at(now),
    pan: pan_of(call.species),
    timbre: timbre_of(call.species),
  }
}

// The player's voice clears from a roar to a pure whistle as it climbs, and then starts to buzz.
fn player_tone(pitch: Pitch) -> Tone {
  roar = ((2800.0 - F64(pitch)) / 1800.0).clamp(0.0, 1.0)
  whine = ((F64(pitch) - 6500.0) / 1000.0).clamp(0.0, 1.0)
  timbre = Timbre {
    brightness: 0.2 + 5.5 * roar,
    growl: roar + 0.2 * whine,
    flutter: 0.3 * roar + 0.7 * whine,
    flutter_hertz: 27.0 + 80.0 * whine,
  }

  Tone { hertz: hertz(pitch), volume: comfortable_volume(pitch), timbre }
}

// High sounds are piercing, so the volume halves every two octaves above 220 Hz.
fn comfortable_volume(pitch: Pitch) -> F64 { 0.4 * min((220.0 / hertz(pitch)).sqrt(), 1.0) }

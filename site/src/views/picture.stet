// The scrolling picture of pitch against time. The present is its right edge.
import ../morning
import ../rules/animal { Animal }
import ../rules/call { Call }
import ../rules/pitch { band_count, band_height, pitch_count }
import ../rules/player_call { PlayerCall }
import ../rules/habits
import ./paths

const span = 20_000

live left_edge = morning.chorus.now - span

pub view Picture() {
  <div class="picture">
    <svg viewBox="0 0 {span} {pitch_count}" preserveAspectRatio="none" aria-hidden="true">
      <Habits/>
      for line in 0..=band_count { <path class="rule" d="M0,{line * band_height} H{span}"/> }
      <g class="scroll" transform="translate({(F64(span) - morning.time).to_fixed(1)})">
        for animal in morning.chorus.animals key animal.species { <Part animal={animal}/> }
        <PlayerPart/>
      </g>
    </svg>
  </div>
}

// A haze over each band, as thick as the player's habit of calling there.
view Habits() {
  <linearGradient id="habit-haze">
    <stop offset="0.2" stop-color="#ffe2a8" stop-opacity="0"/>
    <stop offset="1" stop-color="#ffe2a8" stop-opacity="0.3"/>
  </linearGradient>
  for band in 0..band_count {
    strength = F64(morning.chorus.habits.strength(band)) / F64(habits.strongest)
    if strength == 0.0 { continue }
    <rect
      class="habit"
      y={paths.y_of((band + 1) * band_height)}
      width={span}
      height={band_height}
      opacity={strength.round_to(2)}
    />
  }
}

view PlayerPart() {
  <g class="voice-player">
    for number, call in morning.chorus.player_calls key number {
      if call.end() >= @left_edge { <PlayerTrace call={call}/> }
    }
    if morning.chorus.voice is some(call) { <PlayerTrace call={call}/> }
  </g>
}

view PlayerTrace(call: PlayerCall) { <Ribbon outline={paths.player_ribbon(call)}/> }

// One animal's part in the chorus.
view Part(animal: Animal) {
  // The last call to have scrolled away is kept, since a move that's still in view may start there.
  live gone = animal.calls.partition_point(call => call.end < @left_edge)
  live in_view: List<Call> = animal.calls[max(@gone - 1, 0)..]

  <g class="voice-{animal.species.name}">
    <path class="moves" d={paths.moves_between(@in_view)}/>
    for call in @in_view key call.start { <Trace call={call}/> }
  </g>
}

view Trace(call: Call) {
  if call.waited > 0 { <path class="wait" d={paths.wait_before(call)}/> }
  <g class.answer={call.answer is not none}>
    if call.answer is some(answer)
        and morning.chorus.player_calls.get(answer.to) is some(answered) {
      <path class="answer-link" d={paths.link(answered, call)}/>
    }
    <Ribbon outline={paths.call_ribbon(call)}/>
  </g>
}

view Ribbon(outline: Str) {
  <path class="glow" d={outline}/>
  <path class="ribbon" d={outline}/>
}

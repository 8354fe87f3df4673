// The scrolling picture of pitch against time. The present is its right edge.
import ../morning
import ../rules/animal { Animal }
import ../rules/call { Call }
import ../rules/pitch { band_count, pitch_count }
import ../rules/player_call { PlayerCall }
import ../rules/habits
import ./paths
import ./solo_marks { SoloMarks }

pub const span = 20_000
const redraw_every = 2000

live left_edge = morning.chorus.now - span

pub view Picture() {
  <div class="picture" aria-hidden="true">
    for band in 0..band_count { <Lane habit={morning.chorus.habits.strength(band)}/> }
    <Scroll/>
  </div>
}

// One band, with a haze as thick as the player's habit of calling there.
view Lane(habit: habits.Strength) {
  <div class="lane">
    if habit > 0 {
      <div class="habit" style.opacity={(F64(habit) / F64(habits.strongest)).round_to(2)}></div>
    }
  </div>
}

// Moving an SVG's contents lays them all out again. So they move only once in a while, and in
// between the whole element slides.
view Scroll() {
  live right_edge = morning.chorus.now / redraw_every * redraw_every
  live slide = 100.0 * (F64(@right_edge) - morning.time) / F64(span)

  <div class="scroll" style.translate="{@slide.round_to(3)}%">
    <svg viewBox="{@right_edge - span} 0 {span} {pitch_count}" preserveAspectRatio="none">
      <SoloMarks solos={morning.chorus.solos.all.filter(solo => solo.end >= @left_edge)}/>
      for animal in morning.chorus.animals key animal.species { <Part animal={animal}/> }
      <PlayerPart/>
    </svg>
  </div>
}

view PlayerPart() {
  <g class="voice-player">
    for number, call in morning.chorus.player_calls key number {
      if call.end() >= @left_edge { <PlayerTrace call={call}/> }
    }
    if morning.chorus.voice is some(call) { <PlayerTrace call={call}/> }
  </g>
}

view PlayerTrace(call: PlayerCall) { <Ribbon outline={paths.player_ribbon(call)}/> }

// One animal's part in the chorus.
view Part(animal: Animal) {
  // The last call to have scrolled away is kept, since a move that's still in view may start there.
  live gone = animal.calls.partition_point(call => call.end < @left_edge)
  live in_view: List<Call> = animal.calls[max(@gone - 1, 0)..]

  <g class="voice-{animal.species.name}">
    <path class="moves" d={paths.moves_between(@in_view)}/>
    for call in @in_view key call.start { <Trace call={call}/> }
  </g>
}

view Trace(call: Call) {
  if call.waited > 0 { <path class="wait" d={paths.wait_before(call)}/> }
  <g class.answer={call.answer is not none}>
    if call.answer is some(answer)
        and morning.chorus.player_calls.get(answer.to) is some(answered) {
      <path class="answer-link" d={paths.link(answered, call)}/>
    }
    <Ribbon outline={paths.call_ribbon(call)}/>
  </g>
}

view Ribbon(outline: Str) {
  <path class="glow" d={outline}/>
  <path class="ribbon" d={outline}/>
}

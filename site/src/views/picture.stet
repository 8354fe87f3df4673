// The scrolling picture of pitch against time. The present is its right edge.
import ../morning
import ../rules/animal { Animal }
import ../rules/call { Call }
import ../rules/pitch { band_count, band_height, pitch_count }
import ./paths

const span = 20_000

live left_edge = morning.chorus.now - span

pub view Picture() {
  <div class="picture">
    <svg viewBox="0 0 {span} {pitch_count}" preserveAspectRatio="none" aria-hidden="true">
      for line in 0..=band_count { <path class="rule" d="M0,{line * band_height} H{span}"/> }
      <g class="scroll" transform="translate({(F64(span) - morning.time).to_fixed(1)})">
        for animal in morning.chorus.animals key animal.species { <Part animal={animal}/> }
      </g>
    </svg>
  </div>
}

// One animal's part in the chorus.
view Part(animal: Animal) {
  // The last call to have scrolled away is kept, since a move that's still in view may start there.
  live gone = animal.calls.partition_point(call => call.end < @left_edge)
  live in_view: List<Call> = animal.calls[max(@gone - 1, 0)..]

  <g class="voice-{animal.species.name}">
    <path class="moves" d={paths.moves_between(@in_view)}/>
    for call in @in_view key call.start { <Trace call={call}/> }
  </g>
}

view Trace(call: Call) {
  live outline = paths.call_ribbon(call)

  if call.waited > 0 { <path class="wait" d={paths.wait_before(call)}/> }
  <path class="glow" d={@outline}/>
  <path class="ribbon" d={@outline}/>
}

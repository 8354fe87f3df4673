// Drawings of the animals. Each faces left, the way that its calls drift.
import ../rules/animal { Mood }
import ../rules/species { Species }

pub view Figure(species: Species, mood: Mood = :resting) {
  <svg class="figure voice-{species.name} is-{mood.name}" viewBox="0 0 64 64" aria-hidden="true">
    <g class="creature">
      match species {
        :howler => <Howler/>
        :toad => <Toad/>
        :owl => <Owl/>
        :dove => <Dove/>
        :ladderbill => <Ladderbill/>
        :wren => <Wren/>
        :bat => <Bat/>
        :cicada => <Cicada/>
      }
    </g>
  </svg>
}

view Eye(x: F64, y: F64, size: F64 = 2.0) {
  <g class="eye">
    <circle class="ink" cx={x} cy={y} r={size}/>
    <circle fill="white" cx={x - size / 3.0} cy={y - size / 3.0} r={size / 3.0}/>
  </g>
  <path class="line lid" d="M{x - size} {y} q{size} {size} {2.0 * size} 0"/>
}

view Howler() {
  <path class="limb" d="M44 50 C58 52 62 38 57 30 C53 24 46 28 50 33"/>
  <path d="M24 26 C34 18 47 28 47 44 C47 51 43 55 37 55 H26 C20 46 19 34 24 26Z"/>
  <path class="limb" d="M29 34 C26 42 21 46 18 53 M41 49 C39 42 33 41 31 53"/>
  <path class="shade" d="M10 24 C10 39 25 40 31 26Z"/>
  <circle cx="21" cy="18" r="12.5"/>
  <circle class="shade" cx="30" cy="17" r="3"/>
  <path
    class="pale"
    d="M9 14 C11 8 22 9 23 15 C24 19 22 21 21 25 C19 32 8 32 6 25 C5 21 8 19 9 14Z"
  />
  <ellipse class="ink throat" cx="13" cy="24.5" rx="3.2" ry="3.4"/>
  <Eye x={12.5} y={15.5} size={1.6}/>
  <Eye x={19.0} y={15.5} size={1.6}/>
}

view Toad() {
  <path d="M7 35 C9 27 20 25 28 26 C44 25 56 36 55 48 C55 53 50 55 46 55 H22 C14 50 7 44 7 35Z"/>
  <ellipse class="pale throat" cx="16" cy="44" rx="9" ry="7"/>
  <circle cx="21" cy="26" r="6.5"/>
  <path class="limb" d="M28 44 L27 53 H22 M51 46 C46 38 35 43 44 53 H37"/>
  <path class="limb" d="M35 31 h0 M43 34 h0 M36 37 h0"/>
  <path class="line" d="M8 35 Q17 39 26 35"/>
  <Eye x={20.0} y={25.5} size={3.2}/>
}

view Owl() {
  <path d="M16 7 L25 13 Q31 11 37 13 L46 7 C51 22 52 40 44 51 Q32 59 20 51 C12 40 12 22 16 7Z"/>
  <path class="shade" d="M47 28 C37 34 38 48 48 57 C53 48 53 36 47 28Z"/>
  <circle class="pale" cx="22.5" cy="23" r="7.5"/>
  <circle class="pale" cx="37" cy="23" r="7.5"/>
  <path class="beak" d="M26.5 27 H33 L29.5 34Z"/>
  <path class="fine" d="M20 39 l2.5 3 2.5 -3 M29 39 l2.5 3 2.5 -3 M24.5 46 l2.5 3 2.5 -3"/>
  <Eye x={22.0} y={23.0} size={3.6}/>
  <Eye x={36.0} y={23.0} size={3.6}/>
}

view Dove() {
  <path class="fine" d="M26 48 V55 M32 48 V55 M19 14 Q20 8 25 6 M21 15 Q24 11 29 11"/>
  <path class="beak" d="M12 18 L4 22 L12 24Z"/>
  <path d="M11 21 C11 11 26 10 27 22 C30 30 44 30 62 44 L58 49 C48 46 40 51 29 51 C14 51 8 38 12 27Z"/>
  <ellipse class="pale throat" cx="16.5" cy="35" rx="5.5" ry="7.5"/>
  <path class="shade" d="M25 33 C34 28 46 37 53 44 C40 48 24 46 25 33Z"/>
  <Eye x={17.0} y={19.5}/>
}

view Ladderbill() {
  <path class="fine" d="M36 47 V55 M41 47 V55"/>
  <path class="shade" d="M43 42 L52 62 L59 58 L50 38Z"/>
  <path d="M26 16 C28 6 44 7 45 19 C53 28 54 44 42 50 C30 51 24 38 26 16Z"/>
  <path class="pale" d="M26 15 C30 10 38 13 37 21 C37 28 34 35 27 35 Q25 25 26 15Z"/>
  <path class="shade" d="M42 24 C52 28 54 40 52 48 C42 44 37 32 42 24Z"/>
  <path d="M27 12 C14 9 3 15 1 27 C9 22 18 23 27 24Z"/>
  <path class="fine" d="M9 17.5 V22 M15 14 V21.5 M21 13 V22 M26.5 13 V23"/>
  <Eye x={32.0} y={17.5}/>
}

view Wren() {
  <path class="fine" d="M27 48 L26 55 M33 48 L34 55"/>
  <path class="shade" d="M38 36 L45 11 Q53 10 57 17 L45 41Z"/>
  <path class="beak" d="M15 25 L4 24 L13 29 L6 32 L16 32Z"/>
  <path d="M13 29 C13 18 27 16 32 26 C37 30 44 30 46 36 C46 54 13 58 13 29Z"/>
  <path class="pale" d="M13.5 34 C21 34 24 43 31 50 C21 51 15 44 13.5 34Z"/>
  <path class="shade" d="M27 34 C33 30 41 35 45 41 C37 46 27 43 27 34Z"/>
  <path class="spots" d="M32 37 h0 M37 40 h0 M50 17 h0 M48 23 h0 M45.5 29 h0"/>
  <Eye x={20.5} y={26.5}/>
}

view Bat() {
  <path class="shade" d="M26 34 L11 20 Q2 30 1 44 Q8 38 11 47 Q18 41 25 50Z"/>
  <path class="shade" d="M38 34 L53 20 Q62 30 63 44 Q56 38 53 47 Q46 41 39 50Z"/>
  <ellipse cx="32" cy="43" rx="9.5" ry="12"/>
  <path d="M21 25 Q15 15 19 7 Q27 11 29 19 H34 Q36 11 44 7 Q48 15 42 25 C45 41 18 41 21 25Z"/>
  <path
    class="pale"
    d="M21 12 Q25 15 26 21 L23 22 Q20 17 21 12Z M42 12 Q38 15 37 21 L40 22 Q43 17 42 12Z"
  />
  <ellipse class="pale" cx="31.5" cy="46" rx="5" ry="6.5"/>
  <ellipse class="ink throat" cx="30.5" cy="32.5" rx="1.8" ry="1.4"/>
  <Eye x={26.0} y={27.0}/>
  <Eye x={35.0} y={27.0}/>
}

view Cicada() {
  <path
    class="fine"
    d="M18 44 L13 49 L12 55 M26 46 L23 55 M33 46 L39 51 V55 M11 32 Q8 24 3 23 M14 31 Q14 23 10 19"
  />
  <path class="shade" d="M24 32 C36 30 48 38 53 46 C42 50 30 49 22 45Z"/>
  <path d="M6 38 C6 29 20 27 28 31 C31 36 30 43 26 47 C16 47 6 45 6 38Z"/>
  <path class="glass" d="M24 32 C34 18 54 13 61 18 C58 29 40 36 24 32Z"/>
  <path
    class="glass"
    d="M24 33 C38 27 58 32 63 40 C52 46 34 42 24 33Z M24 33 L56 39 M24 32 L54 21"
  />
  <Eye x={13.5} y={36.0} size={3.2}/>
}

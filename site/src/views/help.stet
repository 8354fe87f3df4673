// How to play, and how to read the picture.
import widgets/dialog
import widgets/shortcuts
import ../commands
import ../morning

pub view Help() {
  <dialog.Dialog class="help" aria-label="How to play" on.close={morning.resume()}>
    <h2 tabindex="-1" autofocus>"How to play"</h2>
    <p>
      "Press and hold in the forest to call. The higher you point, the higher your pitch. A breath lasts eight seconds. On a keyboard, hold Space and steer with the Up and Down arrows."
    </p>
    <p>
      "An animal answers a call that's in its range, has its shape and lasts about as long as its own. Choose its card to see how that goes."
    </p>
    <h3>"Winning a gap"</h3>
    <p>
      "Begin three calls evenly, from 3 to 12 seconds apart, and you have a beat. Begin each call after that within half a second of the beat. If you're early or late, you lose it."
    </p>
    <p>
      "While you have a beat, the animals keep quiet for your next call. But they need room between your calls for their own, or they run out of patience and break in. An answer won't wait for you either. Try calling for two seconds in every six."
    </p>
    <p>
      "A solo lasts from the start of an on-beat call until it ends or an animal calls. Those of a second or more add up to your score. This browser keeps your best, from any morning that you play to sunrise."
    </p>
    <h3>"Reading the picture"</h3>
    <ul>
      <Key mark="voice" path="M2 14 Q22 -4 46 10">
        "Your own call. It enters on the right and drifts into the past."
      </Key>
      <Key mark="cue" path="M24 0 V18">
        "Your next beat, with the seconds left above. Call as this bar crosses the gold line."
      </Key>
      <Key mark="solo" path="M8 9 H40">"A solo. It's fainter if it was too short to count."</Key>
      <Key mark="haze" path="M0 9 H48">
        "Your habit of calling here. Animals avoid it until it fades."
      </Key>
      <Key mark="wait" path="M2 9 H47">
        "An animal waiting for a gap, for as long as its patience lasts."
      </Key>
      <Key mark="move" path="M2 16 C24 16 24 2 46 2">
        "An animal moving to the least crowded band that it can reach. It has a leaf for each."
      </Key>
      <Key mark="answer" path="M2 2 C24 2 24 16 46 16">
        "An answer, which sings your tune back to you."
      </Key>
    </ul>
    <shortcuts.Sheet commands={commands.all}/>
    <footer>
      <button class="primary" on.click={morning.resume()}>"Back to the forest"</button>
    </footer>
  </dialog.Dialog>
}

view Key(mark: Literal, path: Str, children: view()) {
  <li>
    <svg class={mark} viewBox="0 0 48 18" aria-hidden="true"><path d={path}/></svg>
    <span>children()</span>
  </li>
}

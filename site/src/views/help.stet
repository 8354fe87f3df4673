// How to play, and how to read the picture.
import widgets/dialog
import widgets/shortcuts
import ../commands
import ../morning

pub view Help() {
  <dialog.Dialog class="help" aria-label="How to play" on.close={morning.resume()}>
    <h2 tabindex="-1" autofocus>"How to play"</h2>
    <p>
      "Press and hold in the forest to call. The higher you point, the higher your pitch. A breath lasts eight seconds. On a keyboard, hold Space and steer with the Up and Down arrows."
    </p>
    <p>
      "An animal answers a call that's in its range, has its shape and lasts about as long as its own. Choose its card to see how that goes."
    </p>
    <h3>"Reading the picture"</h3>
    <ul>
      <Key mark="voice" path="M2 14 Q22 -4 46 10">
        "Your own call. It enters on the right and drifts into the past."
      </Key>
      <Key mark="haze" path="M0 9 H48">
        "Your habit of calling here. Animals avoid it until it fades."
      </Key>
      <Key mark="wait" path="M2 9 H47">
        "An animal waiting for a gap, for as long as its patience lasts."
      </Key>
      <Key mark="move" path="M2 16 C24 16 24 2 46 2">
        "An animal moving to the least crowded band that it can reach. It has a leaf for each."
      </Key>
      <Key mark="answer" path="M2 2 C24 2 24 16 46 16">
        "An answer, which sings your tune back to you."
      </Key>
    </ul>
    <shortcuts.Sheet commands={commands.all}/>
    <footer>
      <button class="primary" on.click={morning.resume()}>"Back to the forest"</button>
    </footer>
  </dialog.Dialog>
}

view Key(mark: Literal, path: Str, children: view()) {
  <li>
    <svg class={mark} viewBox="0 0 48 18" aria-hidden="true"><path d={path}/></svg>
    <span>children()</span>
  </li>
}

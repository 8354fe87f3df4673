// The place where the player calls, and where the chorus is drawn.
import ./picture { Picture }

pub view Stage() {
  <div id="stage" class="stage">
    <Picture/>
  </div>
}

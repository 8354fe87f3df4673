// The first screen, which lies over a forest that's already calling.
import icons { Icon }
import ../high_score
import ../morning
import ../sound/speaker
import ../words

fn join(is_muted: Bool = false) {
  speaker.set_muted(is_muted)
  morning.begin()
}

pub view Welcome() {
  <div class="welcome">
    <h1>"A Gap "<em>"in the"</em>" Dawn"</h1>
    <p>
      "Eight animals share the morning air, each at a pitch of its own. Roar or whistle among them, and they'll shift to be heard around you. Call like one, and it answers."
    </p>
    <p>
      "Three evenly spaced calls set a beat. Keep it as the gold cue counts down, leave the animals room between your calls, and they'll fall silent for you. Each solo of a second or more adds to your score. What's your best by sunrise?"
    </p>
    if high_score.best.score is some(score) { <p class="best">{words.best(score)}</p> }
    <div class="row">
      <button class="join" autofocus on.click={join()}>"Join the chorus"</button>
      <button class="ghost" on.click={join(is_muted: true)}>"Join muted"</button>
    </div>
    <small><Icon name={icons.headphones}/>"Best with headphones. A dawn lasts four minutes."</small>
  </div>
}

// The lines under the forest, which tell the player how their calls are going.
import ../commentary { about_beat, about_call, longest_about_beat, longest_about_call }
import ../morning
import ./lesson

pub view Caption() {
  <div class="room" data-call={longest_about_call} data-timing={longest_about_beat}>
    <p class="caption" role="status">
      <span>{about_call(morning.chorus, lesson.studied)}</span>
      if about_beat(morning.chorus) is some(news) { <span class="timing">" {news}"</span> }
    </p>
  </div>
}

// The lines under the forest, which tell the player how their calls are going.
import ../morning
import ../words
import ./lesson

pub view Caption() {
  <div class="room" data-call={words.longest_about_call} data-timing={words.longest_about_timing}>
    <p class="caption" role="status">
      <span>
        {
          words.latest_call(morning.chorus, lesson.studied)
            else "Press and hold in the forest. Move up to whistle and down to roar, or pick an animal to learn its call."
        }
      </span>
      if words.timing(morning.chorus) is some(news) { <span class="timing">" {news}"</span> }
    </p>
  </div>
}

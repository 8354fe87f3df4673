// Where notices show. During play they take the caption's place.
import widgets/toasts
import ../morning

pub view Notices() {
  <toasts.ToastList class="notices" class.in-play={morning.phase == :playing}/>
}

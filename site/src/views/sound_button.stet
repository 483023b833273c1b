import icons { Icon }
import ../speaker

pub view SoundButton() {
  <button
    class="ghost icon"
    aria-label="Sound"
    aria-pressed={not speaker.muted.value}
    on.click={speaker.toggle()}
  >
    <Icon name={if speaker.muted.value { icons.volume_x } else { icons.volume_2 }}/>
  </button>
}

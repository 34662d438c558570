// The small buttons in the page's corner.
import icons { Icon }
import ../sharing
import ../shelf
import ./help { Help }

pub view Extras() {
  var shows_help = false

  <div>
    <button
      class="icon ghost"
      aria-label="Mute"
      data-tip="Mute"
      aria-pressed={shelf.is_muted}
      on.click={shelf.toggle_sound()}
    >
      <Icon name={if shelf.is_muted { icons.volume_x } else { icons.volume_2 }}/>
    </button>
    <button
      class="icon ghost"
      aria-label="Copy a link to this toy"
      data-tip="Copy a link to this toy"
      on.click={sharing.copy_link()}
    >
      <Icon name={icons.share_2}/>
    </button>
    <button class="icon ghost" aria-label="Help" data-tip="Help" on.click={@shows_help = true}>
      <Icon name={icons.circle_question_mark}/>
    </button>
  </div>
  if @shows_help { <Help on.close={@shows_help = false}/> }
}

// The title, and the controls that aren't part of a hunt.
import icons { Icon }
import ./help { Help }
import ./sound

pub view Masthead() {
  var shows_help = false

  <header class="masthead">
    <h1><span class="hot">"Hot"</span> " and " <span class="cold">"Cold"</span> " Forever"</h1>
    <button
      class="ghost icon"
      aria-label="Sound"
      aria-pressed={sound.is_on}
      data-tip={if sound.is_on { "Turn the sound off" } else { "Turn the sound on" }}
      on.click={sound.toggle()}
    >
      <Icon name={if sound.is_on { icons.volume_2 } else { icons.volume_x }}/>
    </button>
    <button
      class="ghost icon"
      aria-label="How to play"
      data-tip="How to play"
      on.click={@shows_help = true}
    >
      <Icon name={icons.circle_question_mark}/>
    </button>
  </header>
  if @shows_help { <Help on.close={@shows_help = false}/> }
}

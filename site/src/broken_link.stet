// Says that the address is a link which gives no puzzle. Hiding a new fish clears the address, and
// this goes with it.
import icons { Icon }

pub view BrokenLink() {
  var is_dismissed = false

  if not @is_dismissed {
    <div class="alert warning" role="alert">
      <span>"This link is broken, so its fish wasn't opened."</span>
      <button class="ghost icon small" aria-label="Dismiss" on.click={@is_dismissed = true}>
        <Icon name={icons.x}/>
      </button>
    </div>
  }
}

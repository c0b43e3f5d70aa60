// Tells the player when something that was saved can't be read, or the game can't be saved.
import ../session

pub view Notices() {
  if session.is_game_lost {
    <Notice text="Your saved game couldn't be read, so this is a new one."/>
  }
  if session.are_records_lost {
    <Notice text="Your records couldn't be read, so they start again."/>
  }
  if session.is_unsaved {
    <p id="unsaved" class="alert warning" role="alert">
      "Your game isn't being saved, so a reload will lose what's new."
    </p>
  }
}

view Notice(text: Str) {
  var is_dismissed = false

  if not @is_dismissed {
    <div class="notice alert warning">
      <p role="alert">{text}</p>
      <button class="small" aria-description={text} on.click={@is_dismissed = true}>
        "Dismiss"
      </button>
    </div>
  }
}

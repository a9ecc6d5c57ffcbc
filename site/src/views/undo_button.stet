// The one Undo for the list, which stays in view on both screens.
import icons { Icon }
import widgets/shortcuts
import ../list_history

pub view UndoButton() {
  // A disabled button can't hold the focus, so the last press leaves it just outside.
  fn press() {
    list_history.undo_latest()
    if not list_history.can_undo { Window.focus("undo") }
  }

  <div id="undo" class="undo screen-only" tabindex="-1">
    <button
      aria-keyshortcuts="Control+Z Meta+Z"
      disabled={not list_history.can_undo}
      on.click={press()}
    >
      <Icon name={icons.undo_2}/>
      "Undo"
    </button>
  </div>
}

// From far down a long list, the button is hundreds of presses of Tab away.
pub fn undo_on_shortcut(key: KeyEvent) {
  if shortcuts.keys_of(key) != "mod+z" { return }
  key.prevent_default()
  list_history.undo_latest()
}

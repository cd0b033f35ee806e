// The Undo button.
import icons { Icon }
import ./telescope

pub view UndoButton() {
  // A browser presses a button again and again while Enter is held down, and there's no redo.
  <button
    class="undo small"
    disabled={not telescope.history.can_undo()}
    on.click={telescope.undo()}
    on.keydown.enter={if event.repeat { event.prevent_default() }}
  >
    <Icon name={icons.undo_2}/>"Undo"
  </button>
}

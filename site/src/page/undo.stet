// The offer to undo the latest removal, and its keys.
import widgets/shortcuts
import ./drawing
import ./tools
import ./valley
import ./words

live commands: List<shortcuts.Command<Text>> = if drawing.undoable is none {
  []
} else {
  [shortcuts.Command { id: "undo", label: "Undo", keys: "mod+z" }]
}

var listener = shortcuts.Listener()

pub fn press_key(event: KeyEvent) {
  if @listener.press(event, @commands) is not none { undo() }
}

fn undo() {
  drawing.undo() catch refusal { tools.warn(refusal) }
}

// The status is there even while it's empty, so that a screen reader hears it fill.
pub view Offer() {
  <div class="offer">
    <p role="status">
      if drawing.undoable is some(part) { "Removed {words.part(valley.network, part)}" }
    </p>
    if drawing.undoable is not none {
      <button
        class="small primary"
        aria-keyshortcuts="Control+Z Meta+Z"
        on.click={
          undo()
          if drawing.undoable is none { Window.focus("map") }
        }
      >
        "Undo"
      </button>
    }
  </div>
}

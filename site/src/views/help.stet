// The keyboard's shortcuts, and the dialog that lists them and explains the pictures.
import widgets/dialog
import widgets/shortcuts { Command }
import ../state/drag
import ../state/editor
import ../state/playback
import ../state/points
import ./point_fields

type Shortcut = play | earlier | later | remove | cancel | undo | redo | help

const commands: List<Command<Shortcut>> = [
  Command { id: :play, label: "Play or pause", keys: "k" },
  Command { id: :earlier, label: "Back one frame", keys: "j" },
  Command { id: :later, label: "Forward one frame", keys: "l" },
  Command { id: :remove, label: "Remove the selected point", keys: "delete" },
  Command { id: :cancel, label: "Abandon a drag", keys: "escape" },
  Command { id: :undo, label: "Undo", keys: "mod+z" },
  Command { id: :redo, label: "Redo", keys: "mod+shift+z" },
  Command { id: :help, label: "Show this help", keys: "?" },
]

var listener = shortcuts.Listener()
var is_open = false

pub fn open() { @is_open = true }

pub fn run_shortcut(press: KeyEvent) {
  // The listener doesn't count Cue as a text field while it's read-only or disabled.
  if point_fields.is_cue_focused() and not @listener.is_free_in_field(press) { return }
  shortcut = @listener.press(press, commands) else return
  match shortcut {
    :play => playback.toggle()
    :earlier => playback.go_to(playback.frame - 1)
    :later => playback.go_to(playback.frame + 1)
    :remove => points.remove()
    :cancel => drag.abandon()
    :undo => editor.step_back()
    :redo => editor.step_forward()
    :help => open()
  }
}

pub view Help() {
  if @is_open {
    <dialog.Dialog aria-label="Help" on.close={@is_open = false}>
      <div class="stack">
        <h2>"Reading the dome"</h2>
        <dl class="glossary">
          <dt class="calm">"Green line"</dt>
          <dd>"The path of the title's center. A dot marks each second."</dd>
          <dt class="too-fast">"Orange line"</dt>
          <dd>"Here the title is too fast for the seat that you've picked."</dd>
          <dt class="out-of-range">"Violet band"</dt>
          <dd>"Here part of the title is beyond the dashed edge of that seat's viewing range."</dd>
          <dt class="stop">"Blue square"</dt>
          <dd>
            "A stop. The title stays there for its hold, which is a blue band on the chart. Between the two ends, a stop can have a cue, which is when the title arrives. Each move needs at least a second. Paused in a hold, the square is an outline behind the title, and can still be dragged."
          </dd>
          <dt>"Dot on a seat"</dt>
          <dd>"The frame that's showing troubles that seat."</dd>
        </dl>
        <h2>"Keys"</h2>
        <p>
          "The arrows move the point that has the focus, or walk from seat to seat. Enter on a point goes to its fields."
        </p>
        <shortcuts.Sheet commands={commands}/>
        <footer><button on.click={@is_open = false}>"Close"</button></footer>
      </div>
    </dialog.Dialog>
  }
}

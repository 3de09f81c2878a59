// The page's name, and the buttons that act on the whole show.
import icons { Icon }
import ../state/editor

pub view Masthead() {
  <header class="masthead">
    <hgroup>
      <h1>"Paths Across the Dome"</h1>
      <p>"Fly a title over a planetarium, and see what every seat sees."</p>
    </hgroup>
    <div class="row">
      <button
        class="ghost icon"
        aria-label="Undo"
        data-tip="Undo"
        disabled={not editor.can_undo}
        on.click={editor.step_back()}
      >
        <Icon name={icons.undo_2}/>
      </button>
      <button
        class="ghost icon"
        aria-label="Redo"
        data-tip="Redo"
        disabled={not editor.can_redo}
        on.click={editor.step_forward()}
      >
        <Icon name={icons.redo_2}/>
      </button>
    </div>
  </header>
}

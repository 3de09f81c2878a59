// The page's name, and the buttons that act on the whole show.
import icons { Icon }
import uploads
import widgets/menus
import ../rules/examples { Example }
import ../state/editor
import ../state/files
import ./export_dialog { ExportDialog }
import ./help

pub view Masthead() {
  var is_exporting = false

  <header class="masthead">
    <hgroup>
      <h1>"Paths Across the Dome"</h1>
      <p>"Fly a title over a planetarium, and see what every seat sees."</p>
    </hgroup>
    <div class="row">
      <button
        class="ghost icon"
        aria-label="Undo"
        data-tip="Undo"
        disabled={not editor.can_undo}
        on.click={editor.step_back()}
      >
        <Icon name={icons.undo_2}/>
      </button>
      <button
        class="ghost icon"
        aria-label="Redo"
        data-tip="Redo"
        disabled={not editor.can_redo}
        on.click={editor.step_forward()}
      >
        <Icon name={icons.redo_2}/>
      </button>
      <button class="ghost icon" aria-label="Help" data-tip="Help" on.click={help.open()}>
        <Icon name={icons.circle_question_mark}/>
      </button>
      <ExampleMenu/>
      <uploads.FileButton
        class="ghost"
        accept=".json"
        multiple={false}
        on.files={for file in value { files.open_show(file) }}
      >
        "Open"
      </uploads.FileButton>
      <button class="ghost" on.click={files.save_show()}>"Save"</button>
      <button class="primary" on.click={@is_exporting = true}>
        <Icon name={icons.download}/>"Export"
      </button>
    </div>
  </header>
  if @is_exporting { <ExportDialog on.close={@is_exporting = false}/> }
}

view ExampleMenu() {
  <menus.Menu class="ghost">
    view label() { "Examples" <Icon name={icons.chevron_down}/> }
    for example in Example.all {
      <menus.MenuItem aria-label={example.label} on.click={editor.switch_to(example.show())}>
        <span class="example">{example.label}<small class="muted">{example.lesson}</small></span>
      </menus.MenuItem>
    }
    if not editor.earlier_shows.is_empty() { <EarlierShows/> }
  </menus.Menu>
}

view EarlierShows() {
  <menus.Submenu>
    view label() { "Your earlier shows" }
    for i, earlier in editor.earlier_shows key i {
      details = "{earlier.flight.places.size} points, {earlier.flight.seconds} s"
      <menus.MenuItem
        aria-label="{earlier.title.words}, {details}"
        on.click={editor.switch_to(earlier)}
      >
        <span class="example shelved">
          <span>{earlier.title.words}</span><small class="muted">{details}</small>
        </span>
      </menus.MenuItem>
    }
  </menus.Submenu>
}

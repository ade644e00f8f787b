// The buttons along the top of the page.
import icons { Icon }
import uploads
import widgets/menus
import ./examples { Example }
import ./files
import ./help
import ./history
import ./workspace

pub view Toolbar() {
  <div class="toolbar">
    <HistoryButtons/>
    <NewMenu/>
    <uploads.FileButton
      class="ghost"
      accept=".json,application/json"
      multiple={false}
      on.files={for file in value { files.open_file(file) }}
    >
      <Icon name={icons.folder_open}/>"Open"
    </uploads.FileButton>
    <SaveMenu/>
    <button
      class="ghost icon"
      aria-label="How it works"
      data-tip="How it works"
      on.click={help.open()}
    >
      <Icon name={icons.info}/>
    </button>
  </div>
}

view HistoryButtons() {
  <button
    class="ghost icon"
    aria-label="Undo"
    data-tip="Undo"
    disabled={not history.can_undo}
    on.click={workspace.undo_change()}
  >
    <Icon name={icons.undo_2}/>
  </button>
  <button
    class="ghost icon"
    aria-label="Redo"
    data-tip="Redo"
    disabled={not history.can_redo}
    on.click={workspace.redo_change()}
  >
    <Icon name={icons.redo_2}/>
  </button>
}

view NewMenu() {
  <menus.Menu class="ghost">
    view label() { <Icon name={icons.file_plus}/>"New" }
    <menus.MenuItem on.click={files.open_survey(examples.blank(), :blank)}>
      "Two empty holes"
    </menus.MenuItem>
    for example in Example.all {
      <menus.MenuItem on.click={files.open_survey(example.survey(), :example(example))}>
        "Example: {example.label}"
      </menus.MenuItem>
    }
  </menus.Menu>
}

view SaveMenu() {
  <menus.Menu class="ghost">
    view label() { <Icon name={icons.download}/>"Save" }
    <menus.MenuItem on.click={files.save_survey()}>"Logs and pins, to open again"</menus.MenuItem>
    <menus.MenuItem on.click={files.save_drawing()}>"Drawing, as SVG"</menus.MenuItem>
    <menus.MenuItem on.click={files.save_column()}>"Column, as CSV"</menus.MenuItem>
    <menus.MenuItem on.click={files.save_profile()}>
      "Vs30 along the section, as CSV"
    </menus.MenuItem>
  </menus.Menu>
}

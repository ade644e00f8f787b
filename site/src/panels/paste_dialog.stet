// Takes a whole log at once, from a spreadsheet.
import widgets/dialog
import ../rules/decisions { Side }
import ../rules/log_text
import ../rules/soil { Color, Firmness, Soil }
import ../workspace

const sample = "3.20, fill, brown, loose\n9.60, clay, blue-gray, soft"

pub view PasteDialog(side: Side, on.close) {
  var text = ""
  var problem: Text? = none

  fn replace_log() {
    log = log_text.read_log(@text) catch mistake {
      @problem = mistake.message
      return
    }

    workspace.replace_log(side, log)
    on.close()
  }

  decisions = workspace.survey.decisions

  // A stray click outside this kind of dialog doesn't throw away what was typed.
  <dialog.AlertDialog aria-label="Paste a log" class="paste" on.close={on.close()}>
    <form on.submit={replace_log()}>
      <h2>"Paste a log for {workspace.survey.hole(side).name}"</h2>
      <label>
        "A row for each layer: base in meters, soil, color, firmness"
        <textarea
          id="pasted-log"
          autofocus
          rows="8"
          placeholder={sample}
          value={edit @text}
        ></textarea>
      </label>
      <p class="muted">"For speeds, add a row of headings, with “Vs” over a later column."</p>
      <KnownWords/>
      if not decisions.pins.is_empty() or not decisions.cuts.is_empty() {
        <p class="alert warning">
          "Replacing the log releases every pin and cut. Undo brings them back."
        </p>
      }
      if @problem is some(message) { <p class="alert danger" role="alert">{message}</p> }
      <footer>
        <button type="button" on.click={on.close()}>"Cancel"</button>
        <button class="primary">"Replace the log"</button>
      </footer>
    </form>
  </dialog.AlertDialog>
}

view KnownWords() {
  firmnesses = Firmness.all.map(it => "{it.label} or {it.granular_label}")

  <div class="known-words muted">
    <p><b>"Soils: "</b>{Soil.all.map(it => it.label).join(", ").lower_ascii()}</p>
    <p><b>"Colors: "</b>{Color.all.map(it => it.label).join(", ").lower_ascii()}</p>
    <p><b>"Firmness: "</b>{firmnesses.join(", ").lower_ascii()}</p>
  </div>
}

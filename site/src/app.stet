// Joins the layers of two boreholes into a cross section.
import browser
import widgets/toasts
import widgets/tooltips
import ./commands
import ./double_click { SliderGuard }
import ./drawing/drawing { Drawing }
import ./files
import ./help { Help }
import ./kept_survey
import ./panels/decide
import ./panels/inspector { Inspector }
import ./panels/layer_table
import ./panels/paste_dialog
import ./panels/settings
import ./panels/side_panel { SidePanel }
import ./toolbar { Toolbar }
import ./workspace

// A pin goes only by these controls. Every other handler, even one that's added later, has to go
// through `workspace.change` or `workspace.slide`, which are proved to keep every pin.
claim never uses workspace.release except [decide.toggle_pin, decide.toggle_cut, inspector.Obstacle]
claim never uses workspace.cut except [decide.toggle_cut]
claim never uses decide.toggle_pin except [decide.DecisionButtons, commands.press]
claim never uses decide.toggle_cut except [decide.DecisionButtons, commands.press]
claim never uses workspace.release_all except [settings.ReleaseAll]
claim never uses workspace.remove_layer except [layer_table.RemoveButton]
claim never uses workspace.replace_log except [paste_dialog.PasteDialog]
claim never uses files.open_survey except [toolbar.NewMenu, files.open_file]
claim never uses workspace.undo_change except [toolbar.HistoryButtons, commands.press]
claim never uses workspace.redo_change except [toolbar.HistoryButtons, commands.press]

// A section is replaced only if no work would be lost, or by an answer to the question.
claim never uses workspace.open except [files.replace_with]
claim never uses files.replace_with except [files.open_survey, files.ReplaceDialog]

// Nothing goes round the proof that pins are kept.
claim never uses workspace.change_losing except [
  workspace.change,
  workspace.release,
  workspace.cut,
  workspace.release_all,
  workspace.remove_layer,
  workspace.replace_log,
  workspace.open,
]

claim never uses workspace.save except [
  workspace.change_losing,
  workspace.slide,
  workspace.undo_change,
  workspace.redo_change,
]

claim never uses Storage.set except [workspace.save]

view Page() {
  <SliderGuard class="app" on.keydown={commands.press(event)}>
    <header class="top-bar">
      <hgroup>
        <h1>"Layers Between Two Boreholes"</h1>
        <p>"Decide which beds continue, and see the ground in between."</p>
      </hgroup>
      <Toolbar/>
    </header>
    if kept_survey.is_unreadable {
      <p class="alert warning" role="alert">
        "The section that was kept in this browser couldn't be read, so this is an example."
      </p>
    }
    if kept_survey.is_no_longer_kept {
      <p class="alert warning no-longer-kept" role="alert">
        "This browser no longer keeps this section. Save it to a file, or change it to keep it again."
      </p>
    }
    <main>
      <div class="sheet">
        <div class="canvas"><Drawing/></div>
        <Inspector/>
      </div>
      <SidePanel/>
    </main>
    <Help/>
    <files.ReplaceDialog/>
    <toasts.ToastList/>
    <tooltips.Tooltips/>
  </SliderGuard>
}

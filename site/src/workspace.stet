// The survey that's open, which is saved in the browser, and what's worked out from it.
import storage
import extra/undo
import ./examples { Example }
import ./rules/section { Section }
import ./rules/survey { Settings, Survey }
import ./selection

live saved = storage.slot("survey", Example.shore.survey(), on.outside_change: start_afresh())
var history = undo.History<Survey>.new(max_steps: 200)

// Whether a slider is being moved, and its step is already in the history.
var is_sliding = false

pub live survey = @saved.value

// There's no button to suggest again. Every change makes a new suggestion, round the pins and cuts.
pub live section = Section(@survey)

pub live is_unreadable = @saved.is_unreadable
pub live can_undo = @history.can_undo()
pub live can_redo = @history.can_redo()

// Makes a change as one step that can be undone. If it fails, nothing changes.
pub fn change<E>(make_change: fn(edit Survey) fails E) fails E {
  var next = copy @survey
  make_change(edit next)
  if next == @survey { return }
  @history.record(@survey)
  save(next)
}

// The section follows a slider as it moves, but the whole movement is one step to undo.
pub fn slide(settings: Settings) {
  if not @is_sliding { @history.record(@survey) }
  var next = copy @survey
  next.settings = settings
  save(next)
  @is_sliding = true
}

pub fn stop_sliding() { @is_sliding = false }

pub fn undo_change() {
  var next = copy @survey
  if @history.undo(edit next) { save(next) }
}

pub fn redo_change() {
  var next = copy @survey
  if @history.redo(edit next) { save(next) }
}

fn save(next: Survey) {
  // Layers are chosen by their positions, which shift when one is added or removed.
  if layer_counts(next) != layer_counts(@survey) { selection.clear() }
  stop_sliding()
  @saved.set(next)
}

fn layer_counts(of: Survey) -> (Size, Size) { (of.left.log.size(), of.right.log.size()) }

// Another tab has changed the survey, and an Undo here would erase its work.
fn start_afresh() {
  @history.clear()
  stop_sliding()
  selection.clear()
}

// The survey that's open, which is saved in the browser, and what's worked out from it.
import ./history
import ./kept_survey
import ./rules/borehole { Log }
import ./rules/decisions { Link, Side }
import ./rules/pin_loss { PinLoss, loses_at_most }
import ./rules/profile
import ./rules/section { Section }
import ./rules/survey { Settings, Survey }
import ./selection

pub live survey = kept_survey.value

// There's no button to suggest again. Every change makes a new suggestion, round the pins and cuts.
pub live section = Section(@survey)
pub live stations = profile.of(@survey, @section)

// Makes a change as one step that can be undone. If it fails, nothing changes. It has to keep every
// pin, so each of the changes that can lose one has its own function below.
pub fn change<E>(make_change: fn(edit Survey) fails E) fails E {
  change_losing(:nothing, make_change)
}

pub fn release(link: Link) {
  change_losing(:on_link(link), survey => survey.release(link))
}

pub fn cut(link: Link) { change_losing(:on_link(link), survey => survey.cut(link)) }

pub fn release_all() { change_losing(:everything, survey => survey.release_all()) }

pub fn remove_layer(side: Side, index: Size) {
  change_losing(:on_layer(side, index), survey => survey.remove_layer(side, index))
}

pub fn replace_log(side: Side, log: Log) {
  change_losing(:everything, survey => survey.replace_log(side, log))
}

pub fn open(opened: Survey) { change_losing(:everything, survey => survey = opened) }

fn change_losing<E>(loss: PinLoss, make_change: fn(edit Survey) fails E) fails E {
  was = @survey
  var next = copy was
  make_change(edit next)
  if next == was { return }
  history.record(was)
  save(was, next, loss)
}

// The section follows a slider as it moves, but the whole movement is one step to undo.
pub fn slide(settings: Settings) {
  was = @survey
  if not history.is_sliding { history.record(was) }
  var next = copy was
  next.settings = settings
  save(was, next, :nothing)
  history.start_sliding()
}

pub fn undo_change() {
  var next = copy @survey
  if history.go_back(edit next) { save(@survey, next, :everything) }
}

pub fn redo_change() {
  var next = copy @survey
  if history.go_forward(edit next) { save(@survey, next, :everything) }
}

// `was` is the survey that's open. It's passed in since a proof can't tell that two reads agree.
fn save(was: Survey, next: Survey, loss: PinLoss) {
  proved require loses_at_most(loss, was, next)

  // Layers are chosen by their positions, which shift when one is added or removed.
  if layer_counts(next) != layer_counts(was) { selection.clear() }
  history.stop_sliding()
  kept_survey.set(next)
}

fn layer_counts(of: Survey) -> (Size, Size) { (of.left.log.size(), of.right.log.size()) }

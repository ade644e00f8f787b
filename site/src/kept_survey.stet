// The survey that the browser keeps. Each tab has its own copy, which outlasts the browser's if the
// site's data is cleared. Other files can change that copy only by `set`.
import storage
import ./examples { Example }
import ./history
import ./rules/survey { Survey }
import ./selection

const storage_key = "survey"

live slot = storage.slot(storage_key, Example.shore.survey(), on.outside_change: follow())

// The slot hears nothing while its latest save has failed, so this listens in its place. It needs a
// name, but nothing has to read it.
live _standby = storage.watch(storage_key, on.outside_change: if @slot.has_failed { check_kept() })

pub var value = @slot.value
pub var is_no_longer_kept = false
pub live is_unreadable = @slot.is_unreadable

pub fn set(next: Survey) {
  @value = next
  @slot.set(next)
  if not @slot.has_failed { check_kept() }
}

// Another tab's survey takes over, and an Undo here would erase its work.
fn follow() {
  check_kept()
  if @is_no_longer_kept { return }
  @value = @slot.value
  history.clear()
  selection.clear()
}

// After a failed save the slot is out of date, and what another tab stores isn't this survey.
fn check_kept() {
  @is_no_longer_kept = if @slot.has_failed {
    @is_no_longer_kept or Storage.get(:local, storage_key) is none
  } else {
    @slot.found is none and not @slot.is_unreadable
  }
}

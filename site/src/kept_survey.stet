// The survey that the browser keeps. Each tab has its own copy, which outlasts the browser's if the
// site's data is cleared. Other files can change that copy only by `set`.
import storage
import ./examples { Example }
import ./rules/survey { Survey }
import ./workspace

const storage_key = "survey"

live saved = storage.slot(storage_key, Example.shore.survey(), on.outside_change: follow())
live watched = storage.watch(storage_key, on.outside_change: follow_after_failure())

pub var value = @saved.value
pub var is_no_longer_kept = false
pub live is_unreadable = @saved.is_unreadable

pub fn set(next: Survey) {
  @value = next
  @saved.set(next)
  if not @saved.has_failed { @is_no_longer_kept = false }
}

fn follow() {
  @is_no_longer_kept = @saved.found is none and not @saved.is_unreadable
  if @is_no_longer_kept { return }
  @value = @saved.value
  workspace.start_afresh()
}

// The slot hears nothing while its latest save has failed.
fn follow_after_failure() {
  if @saved.has_failed and Storage.get(:local, storage_key) is none { @is_no_longer_kept = true }
}

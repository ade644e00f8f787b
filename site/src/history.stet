// The surveys that Undo and Redo go to.
import extra/undo
import ./rules/survey { Survey }

var steps = undo.History<Survey>.new(max_steps: 200)

// Whether a slider is being moved, and its step is already recorded.
pub var is_sliding = false

pub live can_undo = @steps.can_undo()
pub live can_redo = @steps.can_redo()

pub fn record(was: Survey) { @steps.record(was) }

// Each of these returns false if there's no step to take.
pub fn go_back(edit survey: Survey) -> Bool { @steps.undo(edit survey) }

pub fn go_forward(edit survey: Survey) -> Bool { @steps.redo(edit survey) }

pub fn start_sliding() { @is_sliding = true }

pub fn stop_sliding() { @is_sliding = false }

pub fn clear() {
  @steps.clear()
  stop_sliding()
}

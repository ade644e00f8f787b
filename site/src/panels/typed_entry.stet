// A change that's typed into a field of a log, and the reason if it's refused. A field is read as
// it's left, by a click that may also close its tab or change the survey. So the reason is kept
// outside the tabs, until the next entry or until it's dismissed.
import icons { Icon }
import ../rules/borehole { LogRefusal }
import ../rules/entries { Mistake }
import ../rules/survey { Survey }
import ./log_changes { attempt }

var reason: Text? = none

pub fn enter(make_change: fn(edit Survey) fails Mistake | LogRefusal) {
  @reason = attempt(make_change)
}

pub view Refusal() {
  if @reason is some(text) {
    <div class="alert danger refusal">
      <span role="alert">{text}</span>
      <button class="ghost icon small" aria-label="Dismiss the reason" on.click={@reason = none}>
        <Icon name={icons.x}/>
      </button>
    </div>
  }
}

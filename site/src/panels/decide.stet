// The buttons that pin and cut a connection.
import icons { Icon }
import ../rules/decisions { Link }
import ../rules/standing { Standing }
import ../words
import ../workspace

// Each button is a toggle, so pressing it again leaves the link to the suggestions.
pub view DecisionButtons(link: Link, standing: Standing) {
  is_blocked = workspace.survey.decisions.pin_crossed_by(link) is not none

  <div class="decision" role="group" aria-label={words.link(workspace.survey, link)}>
    <button
      class="pin"
      aria-pressed={standing == :pinned}
      disabled={is_blocked}
      on.click={toggle_pin(link)}
    >
      <Icon name={icons.pin}/><span>"Pin"</span>
    </button>
    <button class="cut" aria-pressed={standing == :cut} on.click={toggle_cut(link)}>
      <Icon name={icons.scissors}/><span>"Cut"</span>
    </button>
  </div>
}

pub fn toggle_pin(link: Link) {
  if workspace.survey.decisions.pins.has(link) { return workspace.release(link) }

  // The inspector is already saying which pin is in the way.
  workspace.change(survey => survey.pin(link)) catch _ {}
}

pub fn toggle_cut(link: Link) {
  if workspace.survey.decisions.cuts.has(link) {
    workspace.release(link)
  } else {
    workspace.cut(link)
  }
}

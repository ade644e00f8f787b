// The changes that the log editor makes.
import widgets/toasts
import ../rules/borehole { LogRefusal }
import ../rules/decisions { Side }
import ../rules/entries { Mistake }
import ../rules/meters
import ../rules/survey { Survey }
import ../workspace

// Makes a change, or else returns a sentence that says why it was refused.
pub fn attempt(make_change: fn(edit Survey) fails Mistake | LogRefusal) -> Text? {
  workspace.change(make_change) catch problem {
    return match problem {
      Mistake(mistake) => mistake.message
      LogRefusal(refusal) => entries.explain(refusal)
    }
  }

  none
}

// A removal changes more than its own row, so a notice says what else.
pub fn remove_layer(side: Side, index: Size) {
  log = workspace.survey.hole(side).log
  var notice = "Removed the {log.material(index).soil.label.lower_ascii()}"
  pin_count = workspace.survey.decisions.pins.count(pin => pin.at(side) == index)
  notice.add(if pin_count > 0 { " and its {pin_count.with_noun("pin", "pins")}." } else { "." })
  if index + 1 < log.size() {
    notice.add(" The layer below now begins at {meters.show(log.top(index))} m.")
  }

  workspace.remove_layer(side, index)
  toasts.show(notice)
}

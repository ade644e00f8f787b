// Opening a survey, and saving it or what's been worked out from it.
import browser
import json
import widgets/toasts
import ./probe
import ./rules/log_text
import ./rules/meters
import ./rules/survey { Survey }
import ./selection
import ./workspace

// Replaces the survey, as a step that can be undone.
pub fn open_survey(opened: Survey, notice: Str) {
  selection.clear()
  probe.reset()
  if opened == workspace.survey { return }
  workspace.open(opened)
  toasts.show("{notice} Undo brings back the section that you had.")
}

// Reading a Survey checks its claims, so a file can't bring in pins that cross.
pub action open_file(file: File) {
  queue if running

  name = Files.name(file)
  if json.try_decode<Survey>(await Files.read_text(file) else "") is some(opened) {
    open_survey(opened, "Opened {name}.")
  } else {
    toasts.show("{name} isn't a section from this page, or it's damaged.", kind: :error)
  }
}

pub fn save_survey() {
  download(json.encode(workspace.survey), "section.json", "application/json")
}

pub fn save_column() {
  ending = "column at {meters.show(probe.offset_cm)} m.csv"
  download(log_text.write_column(probe.ground), ending, "text/csv")
}

// The drawing keeps its colors in its own attributes, so it looks the same outside the page.
pub fn save_drawing() {
  drawing = document.query_selector("#section") else panic("the section is always drawn")
  download(XMLSerializer().serialize_to_string(drawing), "section.svg", "image/svg+xml")
}

fn download(text: Str, ending: Str, content_type: Str) {
  name = "{workspace.survey.left.name} to {workspace.survey.right.name} {ending}"
  Files.download(Files.from_bytes(name, content_type, text))
}

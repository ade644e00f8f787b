// Opening a survey, and saving it or what's been worked out from it.
import browser
import json
import widgets/dialog
import widgets/toasts
import ./examples { Example }
import ./panels/side_panel
import ./probe
import ./rules/column_text
import ./rules/meters
import ./rules/profile
import ./rules/survey { Survey }
import ./selection
import ./workspace

pub type Origin = blank | example(Example) | file(name: Text)

// A survey that's to take the place of the one that's open.
data Replacement { survey: Survey, origin: Origin }

// The survey that this tab last saved to a file, or opened from one.
var filed: Survey? = none

// The replacement that the geologist is being asked about.
var waiting: Replacement? = none

// Replaces the survey, but asks first if that would lose work.
pub fn open_survey(opened: Survey, origin: Origin) {
  claim before replace_with(_) { would_lose_work(opened) returned false }

  replacement = Replacement { survey: opened, origin }
  if would_lose_work(opened) { @waiting = replacement } else { replace_with(replacement) }
}

fn would_lose_work(opened: Survey) -> Bool {
  var at_hand = Example.all.map(example => example.survey()) + [examples.blank(), opened]
  if @filed is some(filed) { at_hand.push(filed) }
  not at_hand.any(survey => survey.is_same_as(workspace.survey))
}

// This is one step that can be undone.
fn replace_with(replacement: Replacement) {
  (opened, origin) = (replacement.survey, replacement.origin)
  @waiting = none
  selection.clear()
  probe.reset()
  if origin is :file(_) { @filed = opened }
  if origin is :blank { side_panel.show(:log(:left)) }
  if opened == workspace.survey { return }
  workspace.open(opened)
  toasts.show("{origin.notice()} Undo brings back the section that you had.")
}

fn Origin.title(self) -> Text {
  match self {
    :blank => "two empty holes"
    :example(example) => "the example “{example.label}”"
    :file(name) => name
  }
}

fn Origin.notice(self) -> Text {
  match self {
    :blank => "Started with two empty holes."
    :example(_) => "This example's logs are invented."
    :file(name) => "Opened {name}."
  }
}

pub view ReplaceDialog() {
  fn save_and_replace(replacement: Replacement) {
    save_survey()
    replace_with(replacement)
  }

  if @waiting is some(replacement) {
    <dialog.AlertDialog
      aria-label="Replace this section?"
      class="replace"
      on.close={@waiting = none}
    >
      <h2>"Replace this section?"</h2>
      <p>
        "Its logs and pins may not be saved in a file. If you replace it with "
        "{replacement.origin.title()}, Undo can bring it back only until you leave or reload this page."
      </p>
      <footer>
        <button autofocus on.click={@waiting = none}>"Cancel"</button>
        <button on.click={replace_with(replacement)}>"Replace"</button>
        <button class="primary" on.click={save_and_replace(replacement)}>"Save and replace"</button>
      </footer>
    </dialog.AlertDialog>
  }
}

// Reading a Survey checks its claims, so a file can't bring in pins that cross.
pub action open_file(file: File) {
  queue if running

  name = Files.name(file)
  if json.try_decode<Survey>(await Files.read_text(file) else "") is some(opened) {
    open_survey(opened, :file(name))
  } else {
    toasts.show("{name} isn't a section from this page, or it's damaged.", kind: :error)
  }
}

pub fn save_survey() {
  download(json.encode(workspace.survey), "section.json", "application/json")
  @filed = workspace.survey
}

pub fn save_column() {
  ending = "column at {meters.show(probe.offset_cm)} m.csv"
  download(column_text.write(probe.ground), ending, "text/csv")
}

pub fn save_profile() {
  download(profile.write(workspace.stations), "Vs30.csv", "text/csv")
}

// The drawing keeps its colors in its own attributes, so it looks the same outside the page.
pub fn save_drawing() {
  drawing = document.query_selector("#section") else panic("the section is always drawn")
  download(XMLSerializer().serialize_to_string(drawing), "section.svg", "image/svg+xml")
}

fn download(text: Str, ending: Str, content_type: Str) {
  name = "{workspace.survey.left.name} to {workspace.survey.right.name} {ending}"
  Files.download(Files.from_bytes(name, content_type, text))
}

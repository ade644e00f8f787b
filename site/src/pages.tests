// What the page tests share.
import json
import test_tabs { BrowserTab, css, open_blank_tab }
import ./rules/decisions { Link }
import ./rules/helpers { hole, layer }
import ./rules/survey { Survey }

// Small enough to work out by hand. The clay splits round a sand lens in hole A, and its base drops
// 2 m toward hole B, whose ground is 1 m lower. Heights run from 5 m down to -5 m.
pub fn lens_survey() -> Survey {
  var a = hole(
    [
      layer(200, :clay),
      layer(400, :sand, :yellow, :soft),
      layer(600, :clay),
      layer(900, :graywacke, firmness: :hard),
    ],
    surface_cm: 5_00,
  )
  var b = hole([layer(700, :silty_clay), layer(900, :graywacke, firmness: :hard)], surface_cm: 4_00)
  (a.name, b.name) = ("A", "B")
  Survey(a, b, 100_00)
}

// The window's size makes the drawing 940 by 620, which gives round numbers.
pub fn open_with(survey: Survey) -> BrowserTab {
  tab = open_blank_tab()
  tab.resize(1524, 832)
  store(tab, survey)
  tab.visit("/")
  tab
}

// An open page takes this for another tab's change.
pub fn store(tab: BrowserTab, survey: Survey) { tab.store(:local, "survey", json.encode(survey)) }

pub fn stored(tab: BrowserTab) -> Survey {
  json.try_decode<Survey>(tab.stored(:local, "survey") else "") else panic("nothing is stored")
}

// A link is known here by the bases of its two layers, which stay as other layers come and go.
pub type Bases = (Int, Int)

pub fn bases_of(survey: Survey, link: Link) -> Bases {
  (survey.left.log.base(link.left), survey.right.log.base(link.right))
}

pub fn stored_pins(tab: BrowserTab) -> List<Bases> {
  now = stored(tab)
  now.decisions.pins.map(pin => bases_of(now, pin))
}

pub fn number(text: Str?) -> F64 { text?.to_float() else panic("that isn't a number") }

// Layers are counted from 1 here, as a person would.
pub fn click_layer(tab: BrowserTab, side: Literal, number: Int) {
  tab.click(css(".hole-{side} .layer:nth-of-type({number + 1})"))
}

pub fn inspector_button(name: Literal) -> Text { css(".inspector .{name}") }

// Presses Pin or Cut in the list of beds, whose rows are counted from 1.
pub fn decide(tab: BrowserTab, row: Int, button: Literal) {
  tab.click(css(".connections tbody tr:nth-child({row}) .{button}"))
}

pub fn verdict(tab: BrowserTab) -> Text { tab.texts(css(".verdict > *")).join(", ") }

// The first cells of each row of a table, with bars between them.
pub fn rows(tab: BrowserTab, table: Literal, cell_count: Size) -> List<Text> {
  tab.texts(css(".{table} td:nth-child(-n+{cell_count})"))
    .chunks(cell_count)
    .map(cells => cells.join(" | "))
}

pub fn save(tab: BrowserTab, item: Str) -> (Text, Text) {
  tab.click("Save")
  tab.click(item)
  file = tab.downloads().last() else panic("nothing was downloaded")
  (file.name, file.text())
}

// The rows of the Vs30 CSV, under its heading. Between holes that are 100 m apart, a row's index is
// its distance in meters.
pub fn vs30_rows(tab: BrowserTab) -> List<Text> {
  (_, text) = save(tab, "Vs30 along the section, as CSV")
  text.lines()[1..].map(line => line)
}

pub fn open(tab: BrowserTab, name: Str, text: Str) {
  tab.add_file(name, "application/json", text.bytes)
  tab.type(css("input[type=file]"), name)
}

pub fn choose_new(tab: BrowserTab, item: Str) {
  tab.click("New")
  tab.click(item)
}

pub fn open_paste_dialog(tab: BrowserTab, hole_name: Str) {
  tab.click("Log {hole_name}")
  tab.click("Paste from a spreadsheet")
}

pub fn submit_paste(tab: BrowserTab, text: Str) {
  tab.type(css("#pasted-log"), text)
  tab.click("Replace the log")
}

pub fn paste_log(tab: BrowserTab, hole_name: Str, text: Str) {
  open_paste_dialog(tab, hole_name)
  submit_paste(tab, text)
}

pub fn move_to(tab: BrowserTab, offset_cm: Int) {
  tab.click("Column")
  tab.type("Point, in centimeters", "{offset_cm}")
}

// The ground's height, the soft soil and the depth to rock, each followed by its notes.
pub fn lengths(tab: BrowserTab) -> List<Text> { tab.texts(css(".figures > :nth-child(-n+3) dd")) }

// Vs30, its notes and the class.
pub fn shaking_at(tab: BrowserTab, offset_cm: Int) -> List<Text> {
  move_to(tab, offset_cm)
  tab.texts(css(".vs30 dd, .site-class dd"))
}

// Each stretch of the strip, as in "ZC from 0.00 to 23.00 m".
pub fn stretch_titles(tab: BrowserTab) -> List<Text> {
  List.filled_by(tab.count(css(".stretch")), index => {
    tab.attribute(css(".stretch:nth-of-type({index + 2})"), "aria-label") else ""
  })
}

// The chosen layer of each of the holes, as its position in the log or a blank.
pub fn chosen_layers(tab: BrowserTab) -> List<Text> {
  [
    tab.value(css(".pickers > :first-child select")),
    tab.value(css(".pickers > :last-child select")),
  ]
}

// New and Open replace the one section that the browser keeps.
import json
import random { Rng }
import test_tabs { BrowserTab, css, open_tab, wait }
import ./examples { Example }
import ./pages {
  choose_new, chosen_layers, click_layer, inspector_button, lens_survey, move_to, open, open_with,
  save, stored, verdict,
}
import ./rules/helpers { basin_survey, plain_survey }
import ./rules/survey { Survey }

with test_tabs

fn is_asking(tab: BrowserTab) -> Bool { tab.count(css("dialog")) > 0 }

test "New asks before it replaces a pin, which Cancel keeps and Save and replace downloads" {
  tab = open_tab("/")
  click_layer(tab, "left", 1)
  click_layer(tab, "right", 1)
  tab.click(inspector_button("pin"))
  choose_new(tab, "Two empty holes")
  expect tab.texts(css("dialog button")) == ["Cancel", "Replace", "Save and replace"]
  tab.click("Cancel")
  tab.reload()
  expect tab.count(css(".pin-mark")) == 1

  choose_new(tab, "Two empty holes")
  tab.click("Save and replace")
  expect tab.count(css(".layer")) == 0 and tab.value("Name") == "BH-1"
  file = tab.downloads()[0]
  open(tab, file.name, file.text())
  expect not is_asking(tab) and tab.count(css(".pin-mark")) == 1
}

test "New says what replaces the section, lets go of the chosen layer and puts the point back" {
  undo_brings = "Undo brings back the section that you had."
  tab = open_with(plain_survey())
  move_to(tab, 10_00)
  click_layer(tab, "left", 1)
  expect chosen_layers(tab) == ["0", ""] and tab.texts(css(".probe .handle")) == ["10.00 m"]
  choose_new(tab, "Example: Golden Horn shore")
  expect tab.has_text(css("dialog"), "the example “Golden Horn shore”")
  tab.click("Replace")
  expect tab.is_visible("This example's logs are invented. {undo_brings}")
  expect chosen_layers(tab) == ["", ""] and tab.texts(css(".probe .handle")) == ["50.00 m"]

  choose_new(tab, "Two empty holes")
  expect not is_asking(tab) and tab.is_visible("Started with two empty holes. {undo_brings}")
  expect tab.attribute("Log BH-1", "aria-selected") == "true" and tab.value("Name") == "BH-1"
}

test "Cancel and Escape leave the chosen layers, the point and the open tab as they were" {
  (is_file, is_escape) = (each(false, true), each(false, true))
  tab = open_with(lens_survey())
  move_to(tab, 12_00)
  click_layer(tab, "left", 1)
  click_layer(tab, "right", 1)
  tab.click(inspector_button("pin"))
  before = tab.screen()
  if is_file {
    open(tab, "old.json", json.encode(lens_survey()))
  } else {
    choose_new(tab, "Two empty holes")
  }

  expect is_asking(tab) and tab.is_focused("Cancel")

  // The page's shortcuts don't reach the section that's being asked about.
  for key in ["x", "control+z", "p"] {
    tab.press(key)
    expect tab.stored(:local, "survey")?.contains(`"pins":[{"left":0,"right":0}]`) == true
  }

  if is_escape { tab.press("escape") } else { tab.click("Cancel") }
  expect tab.screen() == before and verdict(tab) == "88% match, Pinned"
  expect tab.downloads().is_empty()
}

test "a saved drawing isn't saved work, but a file is, in whatever order its pins are made again" {
  tab = open_with(lens_survey())
  first = css(".connections tbody tr:first-child .pin")
  for pin in [first, css(".connections tbody tr:last-child .pin")] { tab.click(pin) }
  _ = save(tab, "Drawing, as SVG")
  choose_new(tab, "Two empty holes")
  expect is_asking(tab)
  tab.press("escape")
  _ = save(tab, "Logs and pins, to open again")
  for _ in 0..2 { tab.click(first) }
  choose_new(tab, "Two empty holes")
  expect not is_asking(tab) and tab.count(css(".layer")) == 0
}

test "a speed that's changed after the section was saved is work to lose" {
  tab = open_with(basin_survey())
  _ = save(tab, "Logs and pins, to open again")
  tab.click("Log A")
  tab.type("Speed of layer 1", "201")
  choose_new(tab, "Two empty holes")
  expect is_asking(tab)
  tab.click("Replace")
  file = tab.downloads()[0]
  open(tab, file.name, file.text())
  expect stored(tab) == basin_survey()
}

test "Save and replace saves what another tab did while the question was open" {
  tab = open_with(lens_survey())
  other = open_tab("/")
  choose_new(tab, "Two empty holes")
  other.click(css(".connections tbody tr:first-child .pin"))
  latest = stored(other)
  tab.click("Save and replace")
  expect latest.decisions.pins.size == 1 and tab.downloads()[0].text() == json.encode(latest)
}

type Step =
  | toggle_pin
  | slide
  | undo
  | save_section
  | save_column
  | reload
  | start_new
  | open_file
  | open_damaged

// A tab, with the section that it last saved to a file or opened from one.
type Sitting { tab: BrowserTab, filed: Survey? = none }

fn starts() -> List<(Text, Survey)> {
  var all = Example.all.map(example => ("Example: {example.label}", example.survey()))
  all.push(("Two empty holes", examples.blank()))
  all
}

// Expects the question just when there's work to lose, and gives any answer to it. Returns whether
// the section was replaced.
fn Sitting.answer(edit self, was: Survey, next: Survey, edit rng: Rng) -> Bool {
  is_safe = was == next or @filed == was or starts().any(it => it.1 == was)
  expect is_asking(@tab) == not is_safe
  if not is_safe {
    expect stored(@tab) == was
    answer = ["Cancel", "Replace", "Save and replace"][rng.below(3)]
    earlier = @tab.downloads().size
    @tab.click(answer)
    expect not is_asking(@tab)
    downloaded = @tab.downloads()[earlier..].map(file => file.text())
    if answer == "Save and replace" {
      expect downloaded == [json.encode(was)]
      @filed = was
    } else {
      expect downloaded.is_empty()
    }

    if answer == "Cancel" {
      expect stored(@tab) == was
      return false
    }
  }

  if was != next {
    @tab.click("Undo")
    expect stored(@tab) == was
    @tab.click("Redo")
  }

  expect stored(@tab) == next
  true
}

fn Sitting.take_step(edit self, step: Step, edit on_disk: List<Survey>, edit rng: Rng) {
  was = stored(@tab)
  match step {
    :toggle_pin => if not was.is_blank() {
      @tab.click(css(".connections tbody tr:first-child .pin"))
    }
    :slide => @tab.type("Reach of tapering layers", "{70 + rng.below(3)}")
    :undo => if @tab.is_enabled("Undo") { @tab.click("Undo") }
    :save_section => {
      _ = save(@tab, "Logs and pins, to open again")
      @filed = was
      on_disk.push(was)
    }
    :save_column => _ = save(@tab, "Column, as CSV")
    :reload => {
      @tab.reload()
      @filed = none
    }
    :start_new => {
      (item, next) = starts()[rng.below(4)]
      choose_new(@tab, item)
      _ = @answer(was, next, edit rng)
    }
    :open_file => {
      next = if rng.below(4) == 0 { was } else { on_disk[rng.below(on_disk.size)] }
      open(@tab, "section.json", json.encode(next))
      if @answer(was, next, edit rng) { @filed = next }
    }
    :open_damaged => {
      open(@tab, "damaged.json", "[1, 2]")
      expect not is_asking(@tab) and stored(@tab) == was
    }
  }
}

test "two tabs that take turns are asked just when there's unsaved work to lose" {
  set_time_limit(120s)
  var rng = random.new(each(1, 2, 3)), on_disk: List<Survey> = [lens_survey()]
  var sittings = [Sitting { tab: open_with(lens_survey()) }, Sitting { tab: open_tab("/") }]
  for _ in 0..30 {
    edit sitting = sittings[rng.below(2)]
    var steps = List.filled_by(2, _ => Step.all[rng.below(Step.all.size)])
    steps.push([Step.start_new, :open_file][rng.below(2)])
    for step in steps {
      // A browser holds back downloads that come too fast.
      wait(1s)
      sitting.tab.click("Connections")
      sitting.take_step(step, edit on_disk, edit rng)
    }
  }
}

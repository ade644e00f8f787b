// A log's fields are read as they're left, by a click or a key that may do something else as well.
import test_tabs { BrowserTab, css, role }
import ./pages { lens_survey, open_with }

with test_tabs

table Field | label: Str           | right: Str | wrong: Str | reason: Str {
  name      | "Name"               | "Quay"     | " "        | "A borehole needs a name."
  surface   | "Surface height (m)" | "4.25"     | "9001"     | "A height has to be from -9000 to 9000 m."
  distance  | "Holes apart (m)"    | "85.00"    | "0.5"      | "The distance has to be from 1 to 20000 m."
  base      | "Base of layer 2"    | "4.75"     | "0"        | "A depth has to be from 0.01 to 2000 m."
  speed     | "Speed of layer 2"   | "250"      | "29"       | "“29” isn't a speed, which is a whole number from 30 to 4000 m/s."
}

type Exit =
  | enter
  | next_field
  | other_log
  | column
  | add_layer
  | remove_layer
  | undo
  | tap_on_tab
  | mouse_on_handle
  | finger_on_handle

// Hole A's log, with a step to undo and a layer that's ready to add.
fn open_log() -> BrowserTab {
  tab = open_with(lens_survey())
  tab.click("Log A")
  tab.type("Color of layer 1", "Brown")
  tab.type("Base (m)", "12")
  tab
}

fn leave(tab: BrowserTab, exit: Exit) {
  match exit {
    :enter => tab.press("enter")
    :next_field => tab.press("tab")
    :other_log => tab.click("Log B")
    :column => tab.click("Column")
    :add_layer => tab.click("Add layer")
    :remove_layer => tab.click("Remove layer 4")
    :undo => tab.click("Undo")
    :tap_on_tab => tab.tap("Log B")
    :mouse_on_handle => tab.click(css(".probe .handle"))
    :finger_on_handle => {
      tab.finger_down(css("#section"), 557.0, 17.0)
      tab.finger_move(css("#section"), 400.0, 17.0)
      tab.finger_up()
    }
  }
}

test "an entry is kept, however the field is left" {
  set_time_limit(120s)
  (field, exit) = (Field.all[each(0..Field.all.size)], Exit.all[each(0..Exit.all.size)])
  tab = open_log()
  tab.type(field.label, field.right)
  leave(tab, exit)

  // The entry was the step that Undo took back.
  if exit == :undo { tab.click("Redo") }
  tab.click(if field == :name { "Log {field.right}" } else { "Log A" })
  expect tab.value(field.label) == field.right
}

test "a refusal is explained, however the field is left" {
  set_time_limit(120s)
  (field, exit) = (Field.all[each(0..Field.all.size)], Exit.all[each(0..Exit.all.size)])
  tab = open_log()
  tab.type(field.label, field.wrong)
  leave(tab, exit)
  expect tab.texts(role(:alert)).has(field.reason)
}

test "the reason for a refusal can be dismissed" {
  tab = open_log()
  tab.type("Name", " ")
  tab.click("Column")
  expect tab.count(role(:alert)) == 1
  tab.click("Dismiss the reason")
  expect tab.count(role(:alert)) == 0
}

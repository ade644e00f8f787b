// New and Open replace the one section that the browser keeps.
import json
import test_tabs { BrowserTab, css, open_tab }
import ./pages { click_layer, inspector_button, lens_survey, open, open_with, verdict }

with test_tabs

fn start(tab: BrowserTab, item: Str) {
  tab.click("New")
  tab.click(item)
}

fn is_asking(tab: BrowserTab) -> Bool { tab.count(css("dialog")) > 0 }

test "New asks before it replaces a pin, which Cancel keeps and Save and replace downloads" {
  tab = open_tab("/")
  click_layer(tab, "left", 1)
  click_layer(tab, "right", 1)
  tab.click(inspector_button("pin"))
  start(tab, "Two empty holes")
  expect tab.texts(css("dialog button")) == ["Cancel", "Replace", "Save and replace"]
  tab.click("Cancel")
  tab.reload()
  expect tab.count(css(".pin-mark")) == 1

  start(tab, "Two empty holes")
  tab.click("Save and replace")
  expect tab.count(css(".layer")) == 0 and tab.value("Name") == "BH-1"
  file = tab.downloads()[0]
  open(tab, file.name, file.text())
  expect not is_asking(tab) and tab.count(css(".pin-mark")) == 1
}

test "Cancel and Escape leave the chosen layers, the point and the open tab as they were" {
  (is_file, is_escape) = (each(false, true), each(false, true))
  tab = open_with(lens_survey())
  tab.click("Column")
  tab.type("Point, in centimeters", "1200")
  click_layer(tab, "left", 1)
  click_layer(tab, "right", 1)
  tab.click(inspector_button("pin"))
  before = tab.screen()
  if is_file {
    open(tab, "old.json", json.encode(lens_survey()))
  } else {
    start(tab, "Two empty holes")
  }

  expect is_asking(tab) and tab.is_focused("Cancel")

  // The page's shortcuts don't reach the section that's being asked about.
  for key in ["x", "control+z", "p"] {
    tab.press(key)
    expect tab.stored(:local, "survey")?.contains(`"pins":[{"left":0,"right":0}]`) == true
  }

  if is_escape { tab.press("escape") } else { tab.click("Cancel") }
  expect tab.screen() == before and verdict(tab) == "88% match, Pinned"
  expect tab.downloads().is_empty()
}

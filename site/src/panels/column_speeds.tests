// The speeds in the Column tab.
import test_tabs { BrowserTab, css }
import ../pages { move_to, open_with, rows, save }
import ../rules/helpers { basin_survey, marsh_survey, split_survey }

with test_tabs

fn speeds_at(tab: BrowserTab, offset_cm: Int) -> List<Text> {
  move_to(tab, offset_cm)
  tab.texts(css(".column td:last-child"))
}

test "a connected bed's speed runs straight from one layer's to the other's" {
  tab = open_with(basin_survey())
  expect speeds_at(tab, 0) == ["200", "800"] and speeds_at(tab, 25_00) == ["180", "800"]
  expect speeds_at(tab, 50_00) == ["160", "800"] and speeds_at(tab, 100_00) == ["120", "800"]
}

test "a layer with no speed has that of the one that it's connected to, and says so" {
  tab = open_with(marsh_survey())
  expect speeds_at(tab, 50_00) == ["", "150", "900"]
  expect not tab.has_text(css(".column"), "speed from")
  tab.click("Log B")
  tab.type("Speed of layer 1", "60")
  expect speeds_at(tab, 50_00) == ["60", "150", "900"]
  move_to(tab, 100_00)
  expect rows(tab, "column", 5) == [
    "Very soft black peat tapering from B | 0.00 | 4.00 | 4.00 | 60",
    "Soft gray clay as in B speed from A | 4.00 | 14.00 | 10.00 | 150",
    "Hard dark gray graywacke as in B speed from A | 14.00 | 30.00 | 16.00 | 900",
  ]
}

test "a row of several branches has its thickness over its travel time" {
  tab = open_with(split_survey(100, 600, 200))
  expect speeds_at(tab, 0) == ["200"] and speeds_at(tab, 50_00) == ["218"]
  expect speeds_at(tab, 50_01) == ["150", "400"]
}

test "a row has no speed if one of its branches has none" {
  tab = open_with(split_survey(100, none, none))
  move_to(tab, 0)
  expect rows(tab, "column", 5) == ["Soft gray clay as in A | 0.00 | 30.00 | 30.00 | "]
  tab.click("Log B")
  tab.type("Speed of layer 2", "600")
  move_to(tab, 0)
  expect rows(tab, "column", 5)
    == ["Soft gray clay as in A speed from B | 0.00 | 30.00 | 30.00 | 171"]
}

test "a column that's saved as CSV is pasted as a log, with its speeds" {
  tab = open_with(basin_survey())
  move_to(tab, 50_00)
  (_, text) = save(tab, "Column, as CSV")
  expect text.lines() == [
    "Base (m),Soil,Color,Firmness,Top (m),Thickness (m),Height of base (m),Vs (m/s)",
    "16.00,Clay,Gray,Soft,0.00,16.00,-16.00,160",
    "40.00,Graywacke,Dark gray,Hard,16.00,24.00,-40.00,800",
  ]
  tab.click("Log A")
  tab.click("Paste from a spreadsheet")
  tab.type(css("#pasted-log"), text)
  tab.click("Replace the log")
  move_to(tab, 0)
  expect rows(tab, "column", 5) == [
    "Soft gray clay as in A | 0.00 | 16.00 | 16.00 | 160",
    "Hard dark gray graywacke as in A | 16.00 | 40.00 | 24.00 | 800",
  ]
}

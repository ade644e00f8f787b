import json
import test_tabs { css, open_tab }
import ./examples { Example }
import ./pages { choose_new, lens_survey, move_to, open, open_with, save, store, vs30_rows }
import ./rules/decisions { Link, Side }
import ./rules/helpers {
  a_to_b, basin_survey, marsh_survey, plain_survey, soft_clay, uneven_survey, valley_survey,
}

with test_tabs

test "a saved section opens in another browser, with its pins" {
  var survey = lens_survey()
  survey.pin(Link { left: 1, right: 0 })
  (name, text) = save(open_with(survey), "Logs and pins, to open again")
  expect name == "A to B section.json"
  other = open_tab("/", browser: "colleague")
  open(other, name, text)
  expect other.texts(css(".hole-right .depth")) == ["7.00", "9.00"]
  expect other.count(css(".pin-mark")) == 1
}

test "a file that isn't a section changes nothing" {
  tab = open_with(lens_survey())
  open(tab, "notes.json", "[1, 2]")
  expect tab.is_visible("notes.json isn't a section from this page, or it's damaged.")
  expect tab.count(css(".bed")) == 4 and tab.is_disabled("Undo")
}

test "the column is saved as it's shown" {
  tab = open_with(lens_survey())
  move_to(tab, 80_00)
  (name, text) = save(tab, "Column, as CSV")
  expect name == "A to B column at 80.00 m.csv"
  expect text.lines()[1..]
    == ["6.80,Silty clay,Gray,Firm,0.00,6.80,-2.60,", "9.00,Graywacke,Gray,Hard,6.80,2.20,-4.80,"]
}

test "the saved files have the rock that only one hole met at its logged depth" {
  tab = open_with(uneven_survey())
  move_to(tab, 18_00)
  (_, column) = save(tab, "Column, as CSV")
  expect column.lines()[4] == "26.00,Weathered rock,Brown,Stiff,22.00,4.00,-21.00,"
  (_, drawing) = save(tab, "Drawing, as SVG")
  expect drawing.contains(`points="226.0,349.0 385.0,349.0 `)
}

test "the saved files have the soil over the rock that the shorter hole ended in" {
  tab = open_with(valley_survey())
  move_to(tab, 50_00)
  (_, column) = save(tab, "Column, as CSV")
  expect column.lines()[4..] == [
    "13.00,Gravel,Gray,Dense,9.00,4.00,-8.00,",
    "17.90,Weathered rock,Brown,Stiff,13.00,4.90,-12.90,",
    "20.00,Graywacke,Dark gray,Hard,17.90,2.10,-15.00,",
  ]
  (_, drawing) = save(tab, "Drawing, as SVG")
  expect drawing.contains(`points="226.0,107.3 385.0,107.3 491.0,290.7 597.0,474.0 `)
}

test "the saved drawing stands by itself" {
  (_, text) = save(open_with(lens_survey()), "Drawing, as SVG")
  expect text.contains(`xmlns="http://www.w3.org/2000/svg"`)
  expect text.contains("<pattern") and text.contains(">Graywacke<")
}

test "a drawing that's saved from a window of 640 pixels or less names no soils and no scale" {
  (width, has_labels) = each((641, true), (640, false))
  tab = open_with(plain_survey())
  tab.resize(width, 832)
  (name, text) = save(tab, "Drawing, as SVG")
  expect name == "A to B section.svg"
  expect text.contains("Graywacke") == has_labels and text.contains("Vertical scale") == has_labels
  expect text.contains(">10.00<") and text.contains(`class="strip"`)
}

// A word processor's line break is this character, which XML doesn't allow.
test "a name that's pasted with a line break in it doesn't spoil the saved drawing" {
  tab = open_with(lens_survey())
  tab.click("Log A")
  tab.paste("Name", "\u{b}1")
  tab.press("enter")
  (_, text) = save(tab, "Drawing, as SVG")
  expect text.contains(">A 1<")
}

test "the saved drawing has only characters that XML allows, whatever the holes are called" {
  set_time_limit(120s)
  tab = open_with(lens_survey())
  odd = List.filled_by(32, code => code) + [0xFFFE, 0xFFFF]
  for codes in odd.chunks(12) {
    var survey = lens_survey()
    for side in Side.all {
      survey.rename(side, codes.map(code => "{Char(code)}").join(""))
    }

    store(tab, survey)
    (_, text) = save(tab, "Drawing, as SVG")
    for letter in text.chars {
      expect not odd.has(Int(letter)) or letter is '\t' | '\n' | '\r'
    }
  }
}

test "starting again can be undone" {
  tab = open_with(lens_survey())
  choose_new(tab, "Two empty holes")
  tab.click("Replace")
  expect tab.count(css(".bed")) == 0 and tab.value("Name") == "BH-1"
  tab.click("Undo")
  expect tab.count(css(".bed")) == 4 and tab.value("Name") == "A"
}

test "every example has beds that connect and beds that taper" {
  tab = open_with(examples.blank())
  for example in Example.all {
    choose_new(tab, "Example: {example.label}")
    expect tab.is_visible("Log {example.survey().left.name}")
    expect 0 < tab.count(css(".wedge")) < tab.count(css(".bed"))
  }
}

fn zeytinburnu() -> Survey {
  var survey = lens_survey()
  survey.rename(:left, "Zeytinburnu SK-101")
  survey.rename(:right, "Zeytinburnu SK-102")
  survey
}

test "two long names that differ at their ends are told apart, on the page and in the SVG" {
  tab = open_tab("/")
  open(tab, "section.json", json.encode(zeytinburnu()))
  for (width, left, right) in [
    (1524, "Zeytinb…u SK-101", "Zeytinb…u SK-102"),
    (390, "Zey…101", "Zey…102"),
  ] {
    tab.resize(width, 832)
    expect tab.texts(css(".hole > g:first-child text:first-child")) == [left, right]
    (_, drawing) = save(tab, "Drawing, as SVG")
    expect drawing.contains(">{left}<") and drawing.contains(">{right}<")
  }
}

test "a pin and a cut that are written twice count once, in a file or the browser's save" {
  var survey = zeytinburnu()
  (pin, cut) = (Link { left: 0, right: 0 }, Link { left: 3, right: 1 })
  survey.pin(pin)
  survey.cut(cut)
  var text = json.encode(survey)
  for once in [json.encode(pin), json.encode(cut)] { text = text.replace(once, "{once},{once}") }
  tab = open_tab("/")
  if each(true, false) {
    open(tab, "section.json", text)
  } else {
    tab.store(:local, "survey", text)
    tab.reload()
  }

  expect tab.texts(css(".tally")) == ["1 pin and 1 cut, which every suggestion keeps."]
  expect tab.count(css(`.connections .cut[aria-pressed="true"]`)) == 1
  expect tab.count(css(".pin-mark")) == 1 and tab.count(css(".cut-mark")) == 1
}

fn saved_profile(survey: Survey) -> List<Text> {
  tab = open_with(survey)
  lines = vs30_rows(tab)
  file = tab.downloads()[0]
  expect file.name == "A to B Vs30.csv"
  expect file.text().lines()[0] == "Distance (m),Vs30 (m/s),Class,Note"
  lines
}

test "Vs30 is saved for 101 points from hole to hole" {
  lines = saved_profile(basin_survey())
  expect lines.size == 101 and lines[0] == "0.00,500,ZC," and lines[100] == "100.00,135,ZE,"
  expect lines[23] == "23.00,364,ZC," and lines[78..80] == ["78.00,180,ZD,", "79.00,177,ZE,"]
}

test "a Vs30 that isn't known is saved empty, with its note" {
  expect saved_profile(marsh_survey())[50] == "50.00,,,No speed at 0.00 m"
  lines = saved_profile(a_to_b([soft_clay(10_00, 180)], [soft_clay(30_00, 180)]))
  expect lines[49..51] == ["49.00,,,Ends at 19.80 m", "50.00,180,ZD,Assumed below 20.00 m"]
}

test "each saved point is at the nearest centimeter" {
  var survey = basin_survey()
  survey.distance_cm = 1_25
  distances = saved_profile(survey).map(line => line[..4].text())
  expect distances[..5] == ["0.00", "0.01", "0.03", "0.04", "0.05"] and distances[100] == "1.25"
}

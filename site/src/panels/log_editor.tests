import test_tabs { BrowserTab, css, role }
import ../examples
import ../pages {
  click_layer, inspector_button, lens_survey, open_paste_dialog, open_with, paste_log, shaking_at,
  submit_paste, verdict,
}
import ../rules/decisions { Link }
import ../rules/helpers { a_to_b, basin_survey, graywacke, link, soft_clay }

with test_tabs

fn enter(tab: BrowserTab, field: Str, text: Str) {
  tab.type(field, text)
  tab.press("enter")
}

fn add_layer(tab: BrowserTab, base: Str, soil: Str) {
  tab.type("Base (m)", base)
  tab.type("Soil", soil)
  tab.click("Add layer")
}

fn depths(tab: BrowserTab) -> List<Text> { tab.texts(css(".hole-left .depth")) }

test "two holes are entered from nothing, and joined" {
  tab = open_with(examples.blank())
  expect tab.is_visible("There are no layers to connect yet.")
  expect tab.is_visible("Nothing has been logged yet.")
  tab.click("Log BH-1")
  enter(tab, "Name", " Fatih ")
  enter(tab, "Surface height (m)", "-1,25")
  add_layer(tab, "3,07", "Clay")
  add_layer(tab, "8", "Sand")
  expect depths(tab) == ["3.07", "8.00"] and tab.count(css(".wedge")) == 2
  expect tab.is_visible("Enter the layers of BH-2 in its Log tab.")
  tab.click("Log BH-2")
  enter(tab, "Holes apart (m)", "40")
  add_layer(tab, "6", "Sand")

  // The sands are 2 m out of line, of the 8 m that's tolerated, which loses 60% of 25%.
  expect tab.texts(css(".score-mark")) == ["85%"] and tab.count(css(".wedge")) == 1
  tab.reload()
  tab.click("Log Fatih")
  expect tab.value("Surface height (m)") == "-1.25" and tab.value("Holes apart (m)") == "40.00"
  expect tab.value("Base of layer 1") == "3.07" and tab.value("Soil of layer 2") == "sand"
}

test "a mistake is explained, and changes nothing" {
  tab = open_with(lens_survey())
  tab.click("Log A")
  for (text, message) in [
    ("2", "That base has to be deeper than the layer's top, at 2.00 m."),
    ("6.5", "That base has to be above the next one, at 6.00 m."),
    ("4.125", "“4.125” isn't a number of meters with at most two decimals."),
    ("", "A depth is needed, in meters."),
  ] {
    enter(tab, "Base of layer 2", text)
    expect tab.texts(role(:alert)) == [message] and tab.value("Base of layer 2") == "4.00"
  }

  add_layer(tab, "6", "Peat")
  expect tab.is_visible("Another layer already ends at that depth.")
    and tab.value("Base (m)") == "6"
  enter(tab, "Name", " ")
  expect tab.is_visible("A borehole needs a name.") and tab.is_disabled("Undo")
  enter(tab, "Base of layer 2", "4.5")
  expect tab.count(role(:alert)) == 0 and depths(tab) == ["2.00", "4.50", "6.00", "9.00"]
}

test "a pin stays with its layers while the log is corrected" {
  tab = open_with(lens_survey())
  click_layer(tab, "left", 3)
  click_layer(tab, "right", 1)
  tab.click(inspector_button("pin"))
  tab.click("Log A")
  tab.type("Soil of layer 3", "Gravel")
  expect verdict(tab) == "0% match, Pinned"
  add_layer(tab, "1", "Fill")
  expect tab.value("Layer in A") == ""
  click_layer(tab, "left", 4)
  click_layer(tab, "right", 1)
  expect verdict(tab) == "0% match, Pinned"
}

test "a removal says what else it changed, and can be undone" {
  var survey = lens_survey()
  survey.pin(Link { left: 2, right: 0 })
  tab = open_with(survey)
  tab.click("Log A")
  tab.double_click("Remove layer 3")
  expect tab.is_visible("Removed the clay and its 1 pin. The layer below now begins at 4.00 m.")
  expect depths(tab) == ["2.00", "4.00", "9.00"] and tab.count(css(".pin-mark")) == 0
  tab.click("Undo")
  expect depths(tab) == ["2.00", "4.00", "6.00", "9.00"] and tab.count(css(".pin-mark")) == 1
}

test "removing a last layer that splits counts both of its pins, and Undo brings them back" {
  clay = soft_clay(4_00)
  var survey = a_to_b([clay, graywacke(10_00)], [clay, graywacke(7_00), graywacke(10_00)])
  for right in [1, 2] { survey.pin(link(1, right)) }
  tab = open_with(survey)
  tab.click("Log A")
  tab.click("Remove layer 2")
  expect tab.is_visible("Removed the graywacke and its 2 pins.")
    and tab.count(css(".pin-mark")) == 0
  tab.click("Undo")
  expect tab.count(css(".pin-mark")) == 2
}

test "the last layer can be removed while it's chosen" {
  tab = open_with(lens_survey())
  click_layer(tab, "left", 4)
  tab.click("Log A")
  tab.click("Remove layer 4")
  expect tab.value("Layer in A") == "" and depths(tab) == ["2.00", "4.00", "6.00"]
}

test "the point stays between the holes when they're moved closer" {
  tab = open_with(lens_survey())
  tab.click("Column")
  enter(tab, "Meters from A", "90")
  tab.click("Log B")
  enter(tab, "Holes apart (m)", "20")
  expect tab.texts(css(".probe .handle")) == ["20.00 m"]
}

test "a pasted log replaces the old one only once it can all be read" {
  var survey = lens_survey()
  survey.pin(Link { left: 0, right: 0 })
  tab = open_with(survey)
  open_paste_dialog(tab, "A")
  expect tab.has_text(css("dialog"), "releases every pin and cut")
  submit_paste(tab, "2.5\tfill\tbrown\tloose\n7\tclay\tpink\tsoft")
  expect tab.is_visible("Line 2: “pink” isn't a color that this page knows.")
  expect depths(tab) == ["2.00", "4.00", "6.00", "9.00"]
  submit_paste(tab, "2.5\tfill\tbrown\tloose\n7\tclay\tgray\tsoft")
  expect tab.count(css("dialog")) == 0 and depths(tab) == ["2.50", "7.00"]
  expect tab.count(css(".pin-mark")) == 0
  tab.click("Undo")
  expect tab.count(css(".pin-mark")) == 1
}

test "a correction goes to the hole whose tab is open" {
  tab = open_with(lens_survey())
  tab.click("Log B")
  tab.type("Soil of layer 1", "Sand")
  tab.type("Color of layer 1", "Beige")
  tab.type("Firmness of layer 1", "Very loose")
  enter(tab, "Base of layer 1", "6.5")
  enter(tab, "Surface height (m)", "3")
  expect tab.is_visible("Very loose, beige") and tab.is_visible("3.00 m")
  expect tab.texts(css(".hole .soil")) == ["Clay", "Sand", "Clay", "Graywacke", "Sand", "Graywacke"]
  expect tab.texts(css(".hole-right .depth")) == ["6.50", "9.00"]
}

test "a pasted log and a new name go to the hole whose tab is open" {
  tab = open_with(lens_survey())
  paste_log(tab, "B", "2.5,fill,brown,loose\n8,clay,gray,soft")
  enter(tab, "Name", "Quay")
  expect tab.texts(css(".hole-right .depth")) == ["2.50", "8.00"]
  expect depths(tab) == ["2.00", "4.00", "6.00", "9.00"]
  expect tab.texts(css(".hole > g:first-child text")) == ["A", "5.00 m", "Quay", "4.00 m"]
}

test "a height that's refused as the other hole's tab is opened is still explained" {
  tab = open_with(lens_survey())
  tab.click("Log A")
  tab.type("Surface height (m)", "12.345")
  tab.click("Log B")
  expect tab.texts(role(:alert)) == ["“12.345” isn't a number of meters with at most two decimals."]
}

fn paste_over_pinned_log(text: Str) -> BrowserTab {
  var survey = lens_survey()
  survey.pin(Link { left: 0, right: 0 })
  tab = open_with(survey)
  paste_log(tab, "A", text)
  tab
}

test "thicknesses and feet aren't pasted as bases in meters" {
  heading = each("Thickness", "Base (ft)")
  tab = paste_over_pinned_log("{heading},Soil,Color,Firmness\n2,fill,brown,loose")
  expect tab.texts(role(:alert))
    == ["Line 1: The first column has to be each layer's base, as a depth in meters."]
  expect depths(tab) == ["2.00", "4.00", "6.00", "9.00"] and tab.count(css(".pin-mark")) == 1
}

test "a heading for depths in meters is skipped" {
  heading = each("Derinlik (m)", "Depth from surface (m)")
  expect depths(paste_over_pinned_log("{heading},Soil,Color,Firmness\n2,fill,brown,loose"))
    == ["2.00"]
}

test "a remark in inches doesn't refuse its row" {
  expect depths(paste_over_pinned_log(`2,fill,brown,loose,3" cobbles`)) == ["2.00"]
}

fn speeds(tab: BrowserTab) -> List<Text> {
  List.filled_by(tab.count(css(".log .speed")), index => tab.value("Speed of layer {index + 1}"))
}

test "a speed is typed, kept, cleared and undone, in the hole whose tab is open" {
  tab = open_with(basin_survey())
  tab.click("Log B")
  enter(tab, "Speed of layer 1", " 30 ")
  tab.reload()
  tab.click("Log A")
  expect speeds(tab) == ["200", "800"]
  tab.click("Log B")
  enter(tab, "Speed of layer 2", "")
  expect speeds(tab) == ["30", ""]
  tab.click("Undo")
  expect speeds(tab) == ["30", "800"]
}

test "a speed that isn't a whole number from 30 to 4000 is refused, and the old one stays" {
  var survey = basin_survey()
  survey.set_speed(:left, 1, none)
  tab = open_with(survey)
  tab.click("Log A")
  for text in ["29", "4001", "180.5", "fast"] {
    for field in ["Speed of layer 1", "Speed of layer 2"] {
      enter(tab, field, text)
      expect tab.texts(role(:alert))
        == ["“{text}” isn't a speed, which is a whole number from 30 to 4000 m/s."]
      expect speeds(tab) == ["200", ""] and tab.is_disabled("Undo")
    }
  }
}

test "a new layer has only the speed that's typed with it, and the others keep theirs" {
  tab = open_with(basin_survey())
  tab.click("Log A")
  tab.type("Vs (m/s)", "17")
  add_layer(tab, "4", "Sand")
  expect tab.has_text(role(:alert), "“17” isn't a speed") and speeds(tab) == ["200", "800"]
  tab.type("Vs (m/s)", "170")
  tab.click("Add layer")
  add_layer(tab, "2", "Fill")
  expect speeds(tab) == ["", "170", "200", "800"]
  tab.type("Soil of layer 3", "Silt")
  enter(tab, "Base of layer 3", "7")
  tab.click("Remove layer 2")
  expect speeds(tab) == ["", "200", "800"]
}

const with_speeds =
  "Base,Soil,Color,Firmness,Remark,VS\n2,fill,brown,loose,wet,170\n9,clay,gray,soft"

test "speeds are pasted only under their heading" {
  expect speeds(paste_over_pinned_log(with_speeds)) == ["170", ""]
  expect speeds(paste_over_pinned_log(with_speeds.lines()[1..].join("\n"))) == ["", ""]
}

test "a paste with a bad speed, or with heights for bases, changes nothing" {
  (right, wrong, line) = each(("170", "17", 2), ("Base", "Taban kotu", 1))
  tab = paste_over_pinned_log(with_speeds.replace(right, wrong))
  expect tab.texts(role(:alert))[0].starts_with("Line {line}: ")
  expect depths(tab) == ["2.00", "4.00", "6.00", "9.00"] and tab.count(css(".pin-mark")) == 1
}

const with_blow_count = """
  Base, Soil, Color, Firmness, Remark, SPT, Vs
  30, sand, gray, dense, "wet, shelly", 42, 400
  """

test "a log with a quoted remark and a blow count has the class of its speed" {
  expect shaking_at(paste_over_pinned_log(with_blow_count), 0) == ["400 m/s", "ZC"]
}

test "a paste with a row that's longer than its headings changes nothing" {
  tab = paste_over_pinned_log(with_blow_count.replace(`"`, ""))
  expect tab.texts(role(:alert)) == ["Line 2: This row has more cells than the headings."]
  expect depths(tab) == ["2.00", "4.00", "6.00", "9.00"] and tab.count(css(".pin-mark")) == 1
}

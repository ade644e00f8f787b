import ./column
import ./helpers { hole, layer }
import ./section { Section }
import ./survey { Survey }

test "rows are read with tabs, semicolons or commas between their cells" {
  expected =
    hole([layer(150, :fill, :brown, :soft), layer(407, :silty_clay, :blue_gray, :stiff)]).log
  expect read_log(
    "Base\tSoil\tColor\tFirmness\n1,5\tFill\tBrown\tLoose\n4,07\tSILTY CLAY\tblue grey\tStiff\n"
  ) == expected
  expect read_log("1,5;fill;brown;soft\r\n\r\n4,07;silty clay;blue-gray;dense") == expected
  expect read_log("1.5, fill, brown, loose, wet\n4.07, silty clay, blue-gray, stiff") == expected
}

fn complaint(text: Str) -> Text {
  _ = read_log(text) catch mistake { return mistake.message }
  ""
}

test "a mistake is reported with its line" {
  expect complaint("2,clay,gray,soft\n\n3,mud,gray,soft")
    == "Line 3: “mud” isn't a soil that this page knows."
  expect complaint("2,clay,gray") == "Line 1: A layer needs a base, a soil, a color and a firmness."
  expect complaint("12,clay,gray,soft\n1.4,sand,gray,soft")
    == "Line 2: That base has to be deeper than the layer's top, at 12.00 m."
  expect complaint(",clay,gray,soft\n3,sand,gray,soft") == "Line 1: A depth is needed, in meters."
  expect complaint(" \n") == "There are no layers to read."
}

test "a pasted log with too many layers, or an unclear cell, is refused and not cut short" {
  lines = List.filled_by(101, index => "{index + 1},clay,gray,soft")
  expect read_log(lines[..100].join("\n")).depth() == 100_00
  expect complaint(lines.join("\n")) == "Line 101: A log can have at most 100 layers."
  expect complaint("2,clay,gray,wet") == "Line 1: “wet” isn't a firmness that this page knows."
  expect complaint(`2,"clay,gray,soft`) == "Line 1: A quotation mark is out of place."
}

test "a column that's written out reads back as a log" (log: Log) {
  if log.size() == 0 { return }
  var logged = hole([])
  logged.log = log
  survey = Survey(logged, hole([]), 10_00)
  expect read_log(write_column(column.at(survey, Section(survey), 0))) == log
}

test "a first layer with no depth and a soil that isn't known is not taken for a heading" {
  expect complaint("\tMade ground\tbrown\tloose\n5\tclay\tgray\tsoft")
    == "Line 1: “Made ground” isn't a soil that this page knows."
}

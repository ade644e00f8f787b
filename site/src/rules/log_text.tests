import ./helpers { hole, layer }

test "rows are read with tabs, semicolons or commas between their cells" {
  expected =
    hole([layer(150, :fill, :brown, :soft), layer(407, :silty_clay, :blue_gray, :stiff)]).log
  expect read_log(
    "Base\tSoil\tColor\tFirmness\n1,5\tFill\tBrown\tLoose\n4,07\tSILTY CLAY\tblue grey\tStiff\n"
  ) == expected
  expect read_log("1,5;fill;brown;soft\r\n\r\n4,07;silty clay;blue-gray;dense") == expected
  expect read_log("1.5, fill, brown, loose, wet\n4.07, silty clay, blue-gray, stiff") == expected
}

fn complaint(text: Str) -> Text {
  _ = read_log(text) catch mistake { return mistake.message }
  ""
}

test "a mistake is reported with its line" {
  expect complaint("2,clay,gray,soft\n\n3,mud,gray,soft")
    == "Line 3: “mud” isn't a soil that this page knows."
  expect complaint("2,clay,gray") == "Line 1: A layer needs a base, a soil, a color and a firmness."
  expect complaint("12,clay,gray,soft\n1.4,sand,gray,soft")
    == "Line 2: That base has to be deeper than the layer's top, at 12.00 m."
  expect complaint(",clay,gray,soft\n3,sand,gray,soft") == "Line 1: A depth is needed, in meters."
  expect complaint(" \n") == "There are no layers to read."
}

test "a pasted log with too many layers, or an unclear cell, is refused and not cut short" {
  lines = List.filled_by(101, index => "{index + 1},clay,gray,soft")
  expect read_log(lines[..100].join("\n")).depth() == 100_00
  expect complaint(lines.join("\n")) == "Line 101: A log can have at most 100 layers."
  expect complaint("2,clay,gray,wet") == "Line 1: “wet” isn't a firmness that this page knows."
  expect complaint(`2,"clay,gray,soft`) == "Line 1: A quotation mark is out of place."
}

test "a first layer with no depth and a soil that isn't known is not taken for a heading" {
  expect complaint("\tMade ground\tbrown\tloose\n5\tclay\tgray\tsoft")
    == "Line 1: “Made ground” isn't a soil that this page knows."
}

// A layer's row, in which all but one of the cells may be missing or misspelled.
data DamagedRow { sound_cell: u8, cells: (Damage, Damage, Damage, Damage) }

type Damage = nothing | missing | misspelled

fn DamagedRow.text(self) -> Text {
  damages = [@cells.0, @cells.1, @cells.2, @cells.3]
  var cells: List<Text> = ["1", "clay", "gray", "soft"]
  for index, damage in damages {
    if index == Int(@sound_cell) % 4 { continue }
    match damage {
      :nothing => {}
      :missing => cells[index] = ""
      :misspelled => cells[index] = "kil"
    }
  }

  cells.join("\t")
}

test "no row that has any part of a layer is skipped" (row: DamagedRow, has_heading: Bool) {
  heading = if has_heading { "Derinlik\tZemin\tRenk\tKıvam\n(m)\t\t\t\n" } else { "" }
  log = read_log("{heading}{row.text()}\n2\tsand\tgray\tloose") catch mistake {
    expect row.text() != "1\tclay\tgray\tsoft"
    expect mistake.message.starts_with(if has_heading { "Line 3: " } else { "Line 1: " })
    return
  }

  expect log == hole([layer(1_00, :clay, :gray, :soft), layer(2_00, :sand, :gray, :soft)]).log
}

const other_measures: List<Text> = [
  "top", "Top", "TOP", "thickness", "THICKNESS", "THİCKNESS", "Elevation", "ELEVATION", "ft", "FT",
  "feet", "Feet", "cm", "CM", "kot", "Kot", "KOT", "kalınlık", "Kalınlık", "KALINLIK",
  "mm", "MM", "kotu", "KOTU", "kalınlığı", "Kalınlığı", "KALINLIĞI", "kalinligi",
]

// What may come before and after a word, and whether that leaves it whole.
const surroundings: List<(Text, Text, Bool)> = [
  ("", "", true),
  (" Layer ", " (m)", true),
  ("Base(", ")", true),
  ("Derinlik [", ".]", true),
  ("depth_", "", true),
  ("Üst\u{a0}", "/m", true),
  ("“", "”", true),
  ("s", "", false),
  ("", "soil base", false),
  ("çı", "", false),
  ("Base ", "ü", false),
]

test "a heading refuses a paste just when its first cell has a word for another measure" {
  (before, after, is_whole) = surroundings[each(0..surroundings.size)]
  (separator, line) = (each(",", ";", "\t"), each(1, 2))
  for word in other_measures {
    for cell in 0..5 {
      var rows: List<List<Text>> = [
        ["Base", "Soil", "Color", "Firmness", "Remarks"],
        ["(m)", "", "", "", ""],
        ["2", "fill", "brown", "loose", word],
      ]
      rows[line - 1][cell] = "{before}{word}{after}"
      text = rows.map(row => row.join(separator)).join("\n")
      if is_whole and cell == 0 {
        expect complaint(text)
          == "Line {line}: The first column has to be each layer's base, as a depth in meters."
      } else {
        expect read_log(text) == hole([layer(2_00, :fill, :brown, :soft)]).log
      }
    }
  }
}

// In these cells, a bar stands for the separator.
const sound_remarks: List<Text> = [
  "",
  "wet",
  `3" cobbles`,
  `2" to 3"`,
  `so-called "marl"`,
  ` "wet"`,
  `6""`,
  `"wet|soft"`,
  `"3""|4"""`,
]

// Each has a line break, or goes on after its closing quotation mark.
const broken_remarks: List<Text> = [
  `"wet" sand`,
  ` "wet" sand`,
  "\"wet\nsand\"",
  "\"3\"\"\n3|clay|gray|soft|4\"",
  "3\" stones\r3|clay|gray|soft",
]

test "any two remarks are ignored, unless one is broken" {
  separator = each(",", ";", "\t")
  remarks = sound_remarks + broken_remarks
  for start in [`2|fill|brown|loose`, `"2,0"|"fill"|brown|"loose"`] {
    for first in remarks {
      for second in remarks {
        text = "{start}|{first}|{second}\n5|sand|gray|dense".replace("|", separator)
        if sound_remarks.has(first) and sound_remarks.has(second) {
          expect complaint(text) == ""
          expect read_log(text).layers.map(it => it.base_cm) == [2_00, 5_00]
        } else {
          expect complaint(text) == "Line 1: A quotation mark is out of place."
        }
      }
    }
  }
}

test "a quotation mark inside one of the first four cells is refused" {
  var cells: List<Text> = [`"Base, in meters"`, "Soil", "Color", "Firmness"]
  cells[each(0..4)] = `Depth (")`
  expect complaint("{cells.join(",")}\n2,fill,brown,loose")
    == "Line 1: A quotation mark is out of place."
}

fn speeds(text: Str) -> List<Int?> { read_log(text).layers.map(it => it.speed) }

test "speeds come from a late column that's headed Vs, and a blank or missing cell is none" {
  (heading, separator) = (each("Vs", "VS", " vs ", "Vs (m/s)", `"VS (M/S)"`), each(",", ";", "\t"))
  rows = [
    "Base|Soil|Color|Firmness|Remark|{heading}|N",
    `2|fill|brown|loose|3" cobbles|170|40`,
    "9|clay|gray|soft",
    "10|clay|gray|soft|300| |50",
    `11|sand|gray|dense|"wet|soft"|"4000"`,
  ]
  expect speeds(rows.join("\n").replace("|", separator)) == [170, none, none, 4000]
  expect speeds(rows[1..].join("\n").replace("|", separator)) == [none, none, none, none]
}

test "any other heading leaves its column a remark" {
  heading = each("Vs30", "Vs (ft/s)", "Vs(m/s)", "Vp", "Mean Vs", `V"s`, "")
  expect speeds("Base,Soil,Color,Vs,{heading}\n2,fill,brown,loose,170") == [none]
}

test "the first column that's headed Vs is read, in whichever row of headings" {
  headings = each(
    "Base,,,,Vs (m/s),Vs",
    "Base,,,,Vs\n(m),,,,,Vs",
    "Base,,,,,Vs\n(m),,,,Vs",
    "Base,,,,Vs\n(m),,,",
  )
  expect speeds("{headings}\n2,fill,brown,loose,170,fast") == [170]
}

test "a speed is taken as m/s, whatever unit a second row of headings gives" {
  expect speeds("Base,Soil,Color,Firmness,Vs\n(m),,,,(ft/s)\n2,fill,brown,loose,560") == [560]
}

test "a bad speed refuses the paste by its line" {
  speed = each("17", "4001", "180.5", "fast", "-", `17"0`, `170"`)
  expect complaint("Base,Soil,Color,Firmness,Vs\n\n2,fill,brown,loose,{speed}")
    == "Line 3: “{speed.replace(`"`, "\u{2033}")}” isn't a speed, which is a whole number from 30 to 4000 m/s."
}

const spt_headings = "Base, Soil, Color, Firmness, Remark, SPT, Vs"

test "a quoted remark after a space doesn't make the blow count the speed" {
  (remark, blows) = (each(`"wet, shelly"`, `"wet, shelly" `, `3" cobbles`), each("42", ""))
  text = "{spt_headings}\n30, sand, gray, dense, {remark}, {blows}, 400"
  expect speeds(text.replace(",", each(",", ";"))) == [400]
}

test "a quotation mark that opens after a space has to close" {
  expect complaint("{spt_headings}\n30, sand, gray, dense, \"wet, shelly, 42, 400")
    == "Line 2: A quotation mark is out of place."
}

test "a row that an unquoted remark has made too long is refused, if that could shift its speed" {
  row = "30, sand, gray, dense, wet, shelly, 42,{each(" 400", " ", "")}"
  expect complaint("{spt_headings}\n{row}") == "Line 2: This row has more cells than the headings."
  expect speeds(row) == [none]
  expect speeds("Base,Soil,Color,Firmness,Vs,Remark\n30,sand,gray,dense,400,wet, shelly") == [400]
}

test "a row may be as long as the widest row of headings, counting its blank cells" {
  headings = each("Base,,,,,Vs,", "Base,,,,,Vs\n(m),,,,,,", "Log,,,,,,\nBase,,,,,Vs\n(m),,,")
  expect speeds("{headings}\n2,fill,brown,loose,wet,170,40") == [170]
  expect complaint("{headings}\n2,fill,brown,loose,wet,170,40,")
    == "Line {headings.lines().size + 1}: This row has more cells than the headings."
}

test "a shifted row that isn't too long can't be told from a good one" {
  expect speeds("{spt_headings}\n30, sand, gray, dense, wet, shelly, 42") == [42]
}

test "spaces don't count round any quoted cell, in a heading too" {
  heading = ` "Base, in meters" , Soil, Color, Firmness, "Remarks, if any" , "Vs" `
  row = ` "2,5" , "fill" , "brown" , "loose" , "wet" , "170" `
  expect read_log("{heading}\n{row}") == hole([layer(2_50, :fill, :brown, :soft, 170)]).log
}

test "a semicolon in a remark doesn't refuse a comma-separated log" {
  remark = each("wet; shells", `"wet; shells"`, "wet; shells; roots; smelly")
  expect read_log("2,fill,brown,loose,dry\n9,clay,gray,soft,{remark}")
    == hole([layer(2_00, :fill, :brown, :soft), layer(9_00, :clay, :gray, :soft)]).log
}

test "commas in a remark don't make a row comma-separated" {
  row = "1,5;fill;brown;loose;brick, ash, glass, tile".replace(";", each(";", "\t"))
  expect read_log(row) == hole([layer(1_50, :fill, :brown, :soft)]).log
}

test "a heading that has four cells by commas and by semicolons goes by the layers under it" {
  heading = "Depth, to base, of layer, from ground, m;Soil;Color;Firmness;Vs"
  expect speeds("{heading}\n2;fill;brown;loose;170\n\n") == [170]
  expect speeds("{heading}\n2,fill,brown,loose,170") == [none]
  expect speeds("{heading}\n2;fill;brown;loose;170".replace(";", "\t")) == [170]
}

test "each row has its own separator" {
  rows = [
    "Base,Soil,Color,Firmness,Remark; if any,Vs",
    "2,fill,brown,loose,wet; shells; roots; smelly,170",
    "\"5,5\"\t\"sand\"\tgray\tdense\t\"a, b; c\"\t\"300\"",
    `"9,5";"clay";gray;soft;"a, b, c, d; e";"150"`,
  ]
  expect speeds(rows.join("\n")) == [170, 300, 150]
}

test "a later row may keep its file's byte order mark, and its carriage returns" {
  (base, ending) = (each("2.5", `"2.5"`, `"2,5"`), each("", "\r", "\r\r"))
  expect read_log("Base,Soil,Color,Firmness\n\u{feff}{base},fill,brown,\"loose\"{ending}")
    == hole([layer(2_50, :fill, :brown, :soft)]).log
}

// A log as rows of text, to and from a spreadsheet.
import csv
import unicode
import ./borehole { Layer, Log }
import ./column { Column }
import ./entries { Mistake }
import ./meters
import ./soil { Color, Firmness, Material, Soil }

// Reads a row for each layer, with its base, soil, color and firmness. Later cells are ignored,
// unless a heading says that one is the speed. A heading can also refuse the first column.
pub fn read_log(text: Str) -> Log {
  var log = Log(), speed_cell: Size? = none
  for index, line in text.lines() {
    if line.is_blank() { continue }
    add_row(edit log, edit speed_cell, line) catch mistake {
      fail Mistake { message: "Line {index + 1}: {mistake.message}" }
    }
  }

  if log.size() == 0 { fail Mistake { message: "There are no layers to read." } }
  log
}

fn add_row(edit log: Log, edit speed_cell: Size?, line: Str) {
  cells = cells_of(line)
  [base, soil, color, firmness, ..] = cells[..]
    else fail Mistake { message: "A layer needs a base, a soil, a color and a firmness." }

  if log.size() == 0 and is_heading(base, soil, color, firmness) {
    if cells[4..].find_where(names_speed) is some(late) {
      speed_cell = min(4 + late, speed_cell else cells.size)
    }

    if not names_another_measure(base) { return }
    fail Mistake { message: "The first column has to be each layer's base, as a depth in meters." }
  }

  material = Material {
    soil: soil_named(soil) else fail unknown(soil, "soil"),
    color: color_named(color) else fail unknown(color, "color"),
    firmness: firmness_named(firmness) else fail unknown(firmness, "firmness"),
  }

  base_cm = entries.depth(base)

  // In a typed log, a depth that's out of order is far likelier to be a slip than an insertion.
  if base_cm <= log.depth() {
    fail Mistake { message: entries.explain(:not_below(log.depth())) }
  }

  speed = if speed_cell is some(at) and at < cells.size { entries.speed(cells[at]) } else { none }
  _ = log.insert(Layer { base_cm, material, speed }) catch refusal {
    fail Mistake { message: entries.explain(refusal) }
  }
}

// A heading has no part of a layer in it, so a first layer that's merely mistyped isn't skipped.
fn is_heading(base: Str, soil: Str, color: Str, firmness: Str) -> Bool {
  not base.bytes.any(byte => byte.is_digit())
    and soil_named(soil) is none
    and color_named(color) is none
    and firmness_named(firmness) is none
}

fn names_speed(heading: Str) -> Bool { heading.trim().lower_ascii() is "vs" | "vs (m/s)" }

// Turkish pairs I with ı, and İ with i, so all four are taken for one letter. A keyboard that
// lacks them lacks ğ too.
fn names_another_measure(heading: Str) -> Bool {
  folded =
    heading.replace("ı", "i").replace("İ", "i").replace("ğ", "g").replace("Ğ", "g").lower_ascii()
  unicode.split_where(folded, letter => not unicode.is_letter(letter)).any(word => {
    word is "top" | "thickness" | "elevation" | "ft" | "feet" | "cm" | "mm"
      or word is "kot" | "kotu" | "kalinlik" | "kalinligi"
  })
}

// A comma separates cells only if nothing else does, since it may be a decimal mark.
fn cells_of(line: Str) -> List<Text> {
  separator: csv.Separator = if line.has('\t') { '\t' } else if line.has(';') { ';' } else { ',' }
  rows = csv.rows(with_inch_marks(line, Char(separator)), separator) catch _ {
    fail Mistake { message: "A quotation mark is out of place." }
  }

  rows.first() else []
}

// Takes a quotation mark inside an unquoted cell after the fourth for inches, as in `3" cobbles`.
// It isn't dropped, since `17"0` would then pass for a speed.
// csv.repair would allow them in the first four too, and take a line break in a cell for a new row.
fn with_inch_marks(line: Str, separator: Char) -> Text {
  var kept = "", cell = 1, is_cell_start = true, is_quoted_cell = false, is_in_quotes = false
  for letter in line.chars {
    if is_cell_start { is_quoted_cell = letter == '"' }
    if letter == '"' and is_quoted_cell { is_in_quotes = not is_in_quotes }
    kept.push_char(if letter != '"' or is_quoted_cell or cell <= 4 { letter } else { '\u{2033}' })
    is_cell_start = letter == separator and not is_in_quotes
    if is_cell_start { cell += 1 }
  }

  kept
}

fn soil_named(word: Str) -> Soil? { Soil.all.first_where(it => is_named(it.label, word)) }

fn color_named(word: Str) -> Color? { Color.all.first_where(it => is_named(it.label, word)) }

fn firmness_named(word: Str) -> Firmness? {
  Firmness.all.first_where(it => is_named(it.label, word) or is_named(it.granular_label, word))
}

fn unknown(word: Str, kind: Str) -> Mistake {
  Mistake { message: "“{word.trim()}” isn't a {kind} that this page knows." }
}

fn is_named(label: Str, word: Str) -> Bool { plain(label) == plain(word) }

fn plain(words: Str) -> Text {
  words.trim().lower_ascii().replace("-", " ").replace("grey", "gray")
}

// The first four columns and the last are a log's, so a column can be read back in as a borehole.
pub fn write_column(column: Column) -> Text {
  var out = csv.Writer.for_programs(',')
  out.write_row([
    "Base (m)", "Soil", "Color", "Firmness", "Top (m)", "Thickness (m)", "Height of base (m)",
    "Vs (m/s)",
  ])
  for row in column.rows {
    out.write_row([
      meters.show(row.base_cm),
      row.material.soil.label,
      row.material.color.label,
      row.material.firmness_word(),
      meters.show(row.top_cm),
      meters.show(row.thickness()),
      meters.show(column.surface_cm - row.base_cm),
      entries.show_speed(column.speed_of(row)),
    ])
  }

  out.take_text()
}

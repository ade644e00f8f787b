// A log as rows of text, to and from a spreadsheet.
import csv
import unicode
import ./borehole { Layer, Log }
import ./column { Column }
import ./entries { Mistake }
import ./meters
import ./soil { Color, Firmness, Material, Soil }

// What the rows of headings have said. The width is that of the widest, in cells.
data Headings { speed_cell: Size? = none, width: Size = 0 }

// Reads a row for each layer, with its base, soil, color and firmness. Later cells are ignored,
// unless a heading says that one is the speed. A heading can also refuse the first column.
pub fn read_log(text: Str) -> Log {
  lines = text.lines()
  layers_separator = separator_of(lines.last_where(line => not line.is_blank()) else "")
  var log = Log(), headings = Headings {}
  for index, line in lines {
    if line.is_blank() { continue }
    separator = separator_of(line, layers_separator)
    add_row(edit log, edit headings, line, separator) catch mistake {
      fail Mistake { message: "Line {index + 1}: {mistake.message}" }
    }
  }

  if log.size() == 0 { fail Mistake { message: "There are no layers to read." } }
  log
}

fn add_row(edit log: Log, edit headings: Headings, line: Str, separator: csv.Separator) {
  cells = cells_of(line, separator)
  [base, soil, color, firmness, ..] = cells[..]
    else fail Mistake { message: "A layer needs a base, a soil, a color and a firmness." }

  if log.size() == 0 and is_heading(base, soil, color, firmness) {
    headings.width = max(headings.width, cells.size)
    if cells[4..].find_where(names_speed) is some(late) {
      headings.speed_cell = min(4 + late, headings.speed_cell else cells.size)
    }

    if not names_another_measure(base) { return }
    fail Mistake { message: "The first column has to be each layer's base, as a depth in meters." }
  }

  // If a remark can come before the speed, an extra cell may have put another number in its place.
  speed_cell = headings.speed_cell
  if speed_cell is some(at) and at > 4 and cells.size > headings.width {
    fail Mistake { message: "This row has more cells than the headings." }
  }

  material = Material {
    soil: soil_named(soil) else fail unknown(soil, "soil"),
    color: color_named(color) else fail unknown(color, "color"),
    firmness: firmness_named(firmness) else fail unknown(firmness, "firmness"),
  }

  base_cm = entries.depth(base)

  // In a typed log, a depth that's out of order is far likelier to be a slip than an insertion.
  if base_cm <= log.depth() {
    fail Mistake { message: entries.explain(:not_below(log.depth())) }
  }

  speed = if speed_cell is some(at) and at < cells.size { entries.speed(cells[at]) } else { none }
  _ = log.insert(Layer { base_cm, material, speed }) catch refusal {
    fail Mistake { message: entries.explain(refusal) }
  }
}

// A heading has no part of a layer in it, so a first layer that's merely mistyped isn't skipped.
fn is_heading(base: Str, soil: Str, color: Str, firmness: Str) -> Bool {
  not has_digit(base)
    and soil_named(soil) is none
    and color_named(color) is none
    and firmness_named(firmness) is none
}

fn has_digit(cell: Str) -> Bool { cell.bytes.any(byte => byte.is_digit()) }

fn names_speed(heading: Str) -> Bool { heading.trim().lower_ascii() is "vs" | "vs (m/s)" }

// Turkish pairs I with ı, and İ with i, so all four are taken for one letter. A keyboard that
// lacks them lacks ğ too.
fn names_another_measure(heading: Str) -> Bool {
  folded =
    heading.replace("ı", "i").replace("İ", "i").replace("ğ", "g").replace("Ğ", "g").lower_ascii()
  unicode.split_where(folded, letter => not unicode.is_letter(letter)).any(word => {
    word is "top" | "thickness" | "elevation" | "ft" | "feet" | "cm" | "mm"
      or word is "kot" | "kotu" | "kalinlik" | "kalinligi"
  })
}

// A comma may be a decimal mark, so it separates cells only if no semicolon comes in the first
// four. A heading could have four cells either way, and then goes by the layers under it.
fn separator_of(line: Str, layers_separator: csv.Separator = ',') -> csv.Separator {
  by_commas = written_cells(line, ',')
  has_early_semicolon = by_commas.first_items(4).any(cell => has_outside_quotes(cell, ';'))
  heads_semicolons =
    layers_separator == ';' and not has_digit(by_commas[0]) and written_cells(line, ';').size >= 4
  mark: csv.Separator = if has_early_semicolon or heads_semicolons { ';' } else { ',' }
  has_tab = written_cells(line, Char(mark)).any(cell => has_outside_quotes(cell, '\t'))
  if has_tab { '\t' } else { mark }
}

fn has_outside_quotes(cell: Str, mark: csv.Separator) -> Bool {
  if not is_quoted(cell) { return cell.has(mark) }

  // Every second part is inside the quotation marks.
  cell.split('"').list().chunks(2).any(parts => parts[0].has(mark))
}

fn cells_of(line: Str, separator: csv.Separator) -> List<Text> {
  rows = csv.rows(as_strict_csv(line, Char(separator)), separator) catch _ {
    fail Mistake { message: "A quotation mark is out of place." }
  }

  rows.first() else []
}

// Drops the spaces round a quoted cell, and takes a quotation mark inside an unquoted cell after
// the fourth for inches, as in `3" cobbles`. That isn't dropped, since `17"0` would pass for a
// speed. csv.repair would allow them in the first four too, and take a line break in a cell for a
// new row.
fn as_strict_csv(line: Str, separator: Char) -> Text {
  var cells = List<Text>()
  for index, cell in written_cells(line, separator) {
    if is_quoted(cell) {
      cells.push(without_spaces(cell))
    } else {
      cells.push(if index < 4 { cell } else { cell.replace(`"`, "\u{2033}") })
    }
  }

  cells.join("{separator}")
}

// The cells as they were written, with their spaces and quotation marks.
fn written_cells(line: Str, separator: Char) -> List<Text> {
  var cells: List<Text> = [""], is_in_quotes = false
  for letter in line.chars {
    if letter == separator and not is_in_quotes {
      cells.push("")
    } else {
      edit cell = cells[cells.size - 1]
      cell.push_char(letter)
      if letter == '"' and is_quoted(cell) { is_in_quotes = not is_in_quotes }
    }
  }

  cells
}

fn is_quoted(cell: Str) -> Bool { without_spaces(cell).starts_with(`"`) }

// A line break stays, so that it's refused.
fn without_spaces(cell: Str) -> Str {
  unicode.trim_where(cell, letter => letter.is_space() and letter != '\r')
}

fn soil_named(word: Str) -> Soil? { Soil.all.first_where(it => is_named(it.label, word)) }

fn color_named(word: Str) -> Color? { Color.all.first_where(it => is_named(it.label, word)) }

fn firmness_named(word: Str) -> Firmness? {
  Firmness.all.first_where(it => is_named(it.label, word) or is_named(it.granular_label, word))
}

fn unknown(word: Str, kind: Str) -> Mistake {
  Mistake { message: "“{word.trim()}” isn't a {kind} that this page knows." }
}

fn is_named(label: Str, word: Str) -> Bool { plain(label) == plain(word) }

fn plain(words: Str) -> Text {
  words.trim().lower_ascii().replace("-", " ").replace("grey", "gray")
}

// The first four columns and the last are a log's, so a column can be read back in as a borehole.
pub fn write_column(column: Column) -> Text {
  var out = csv.Writer.for_programs(',')
  out.write_row([
    "Base (m)", "Soil", "Color", "Firmness", "Top (m)", "Thickness (m)", "Height of base (m)",
    "Vs (m/s)",
  ])
  for row in column.rows {
    out.write_row([
      meters.show(row.base_cm),
      row.material.soil.label,
      row.material.color.label,
      row.material.firmness_word(),
      meters.show(row.top_cm),
      meters.show(row.thickness()),
      meters.show(column.surface_cm - row.base_cm),
      entries.show_speed(column.speed_of(row)),
    ])
  }

  out.take_text()
}

// Reads a log that's pasted from a spreadsheet.
import ./borehole { Layer, Log }
import ./entries { Mistake }
import ./headings { Headings }
import ./pasted_row { Row }
import ./soil { Color, Firmness, Material, Soil }

// Reads any rows of headings, and then a row for each layer.
pub fn read_log(text: Str) -> Log {
  lines = text.lines()
  last_row = pasted_row.split(lines.last_where(line => not line.is_blank()) else "")
  var log = Log(), headings = Headings()
  for index, line in lines {
    if line.is_blank() { continue }
    {
      row = pasted_row.split_above(last_row, line).row()
      if log.size() == 0 and is_heading(row) {
        headings.add(row)
      } else {
        add_layer(edit log, row, headings)
      }
    } catch mistake {
      fail Mistake { message: "Line {index + 1}: {mistake.message}" }
    }
  }

  if log.size() == 0 { fail Mistake { message: "There are no layers to read." } }
  log
}

// A heading has no part of a layer in it, so a first layer that's merely mistyped isn't skipped.
fn is_heading(row: Row) -> Bool {
  not pasted_row.has_digit(row.base)
    and soil_named(row.soil) is none
    and color_named(row.color) is none
    and firmness_named(row.firmness) is none
}

fn add_layer(edit log: Log, row: Row, headings: Headings) {
  if headings.may_have_shifted(row) {
    fail Mistake { message: "This row has more cells than the headings." }
  }

  material = Material {
    soil: soil_named(row.soil) else fail unknown(row.soil, "soil"),
    color: color_named(row.color) else fail unknown(row.color, "color"),
    firmness: firmness_named(row.firmness) else fail unknown(row.firmness, "firmness"),
  }

  base_cm = entries.depth(row.base)

  // In a typed log, a depth that's out of order is far likelier to be a slip than an insertion.
  if base_cm <= log.depth() {
    fail Mistake { message: entries.explain(:not_below(log.depth())) }
  }

  speed = headings.speed_in(row)
  _ = log.insert(Layer { base_cm, material, speed }) catch refusal {
    fail Mistake { message: entries.explain(refusal) }
  }
}

fn soil_named(word: Str) -> Soil? { Soil.all.first_where(it => is_named(it.label, word)) }

fn color_named(word: Str) -> Color? { Color.all.first_where(it => is_named(it.label, word)) }

fn firmness_named(word: Str) -> Firmness? {
  Firmness.all.first_where(it => is_named(it.label, word) or is_named(it.granular_label, word))
}

fn unknown(word: Str, kind: Str) -> Mistake {
  Mistake { message: "“{word.trim()}” isn't a {kind} that this page knows." }
}

fn is_named(label: Str, word: Str) -> Bool { plain(label) == plain(word) }

fn plain(words: Str) -> Text {
  words.trim().lower_ascii().replace("-", " ").replace("grey", "gray")
}

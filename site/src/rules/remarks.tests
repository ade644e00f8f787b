// Writes rows with generated remarks round their speed, and reads them back.
import ./borehole { Layer }
import ./entries { Mistake }
import ./helpers { hole }
import ./log_text { read_log }
import ./meters

table Separator | text: Str {
  comma         | ","
  semicolon     | ";"
  tab           | "\t"
}

table Gap  | text: Str {
  nothing  | ""
  space    | " "
  spaces   | "   "
  no_break | "\u{a0}"
}

// A bar stands for the row's separator. The number would pass for a speed.
table Piece | text: Str {
  separator | "|"
  comma     | ","
  semicolon | ";"
  tab       | "\t"
  number    | "42"
  word      | "wet"
  space     | " "
  inches    | `3"`
}

data Remark { before: Gap, pieces: List<Piece>, after: Gap }

fn Remark.quoted(self) -> Text {
  text = @pieces.map(piece => piece.text.replace(`"`, `""`)).join("")
  "{@before.text}\"{text}\"{@after.text}"
}

fn headings(early: Size, late: Size) -> Text {
  "Base|Soil|Color|Firmness{"|Remark".repeat(early)}|Vs{"|Remark".repeat(late)}"
}

// The `early` remarks come before the speed, and the `late` ones after it.
fn row(layer: Layer, early: [Text], late: [Text]) -> Text {
  material = layer.material
  var cells: List<Text> = [meters.show(layer.base_cm), material.soil.label, material.color.label]
  cells.push(material.firmness_word())
  cells.extend(early)
  cells.push(entries.show_speed(layer.speed))
  cells.extend(late)
  cells.join("|")
}

test "no quoted remark changes a layer, whatever spaces are round it" (
  layer: Layer,
  separator: Separator,
  early: List<Remark>,
  late: List<Remark>,
) {
  line = row(layer, early.map(Remark.quoted), late.map(Remark.quoted))
  text = "{headings(early.size, late.size)}\n{line}".replace("|", separator.text)
  expect read_log(text) == hole([layer]).log
}

test "a full row gives its own speed or is refused, however its remarks are split" (
  layer: Layer,
  separator: Separator,
  splits_early: List<Bool>,
  splits_late: List<Bool>,
) {
  (early, late) = (splits_early.map(unquoted_remark), splits_late.map(unquoted_remark))
  text = "{headings(early.size, late.size)}\n{row(layer, early, late)}".replace("|", separator.text)
  if not early.is_empty() and (splits_early + splits_late).has(true) {
    expect read_log(text) fails Mistake {
      message: "Line 2: This row has more cells than the headings.",
    }
  } else {
    expect read_log(text) == hole([layer]).log
  }
}

fn unquoted_remark(is_split: Bool) -> Text {
  if is_split { "42|42" } else { "42" }
}

test "a remark or its heading needs no quotes round a mark that doesn't separate its row" (
  layer: Layer,
  separator: Separator,
  pieces: List<Piece>,
  has_decimal_comma: Bool,
) {
  remark = pieces
    .filter(piece => piece is not :separator | :tab and piece.text != separator.text)
    .map(piece => piece.text)
    .join("")
  var text = "{headings(1, 1).replace("Remark", remark)}\n{row(layer, [remark], [remark])}"
  if has_decimal_comma and separator != :comma { text = text.replace(".", ",") }
  expect read_log(text.replace("|", separator.text)) == hole([layer]).log
}

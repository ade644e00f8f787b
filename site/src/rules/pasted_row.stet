// Splits one line of a pasted log into its cells.
import unicode
import ./entries { Mistake }

// A row begins with a layer's base, soil, color and firmness, or with the headings over them.
pub data Row { base: Text, soil: Text, color: Text, firmness: Text, later: List<Text> }

const layer_cell_count = 4

// A line that's been cut at each separator outside quotation marks.
pub type Split { separator: Char, cells: List<Cell> }

// A cell as it was written, and just the part of it that isn't between quotation marks.
data Cell { written: Text = "", outside_quotes: Text = "" }

// Tabs separate a line's cells if it has any. A comma may be a decimal mark, so commas do only if
// no semicolon comes in a layer's own cells.
pub fn split(line: Str) -> Split {
  by_commas = split_at(',', line)
  has_early_semicolon =
    by_commas.cells.first_items(layer_cell_count).any(cell => cell.outside_quotes.has(';'))
  unless_tabbed(if has_early_semicolon { split_at(';', line) } else { by_commas }, line)
}

// A heading can have enough cells both by commas and by semicolons, and then goes by the last row.
pub fn split_above(last_row: Split, line: Str) -> Split {
  if last_row.separator == ';' and not has_digit(split_at(',', line).cells[0].written) {
    by_semicolons = split_at(';', line)
    if by_semicolons.cells.size >= layer_cell_count { return unless_tabbed(by_semicolons, line) }
  }

  split(line)
}

pub fn has_digit(cell: Str) -> Bool { cell.bytes.any(byte => byte.is_digit()) }

fn unless_tabbed(take found: Split, line: Str) -> Split {
  if found.cells.any(cell => cell.outside_quotes.has('\t')) { split_at('\t', line) } else { found }
}

// Quotation marks count only in a cell that begins with one.
fn split_at(separator: Char, line: Str) -> Split {
  var cells: List<Cell> = [Cell {}], is_in_quotes = false
  for letter in line.chars {
    if letter == separator and not is_in_quotes {
      cells.push(Cell {})
      continue
    }

    edit cell = cells[cells.size - 1]
    cell.written.push_char(letter)
    if letter == '"' and cell.is_quoted() {
      is_in_quotes = not is_in_quotes
    } else if not is_in_quotes {
      cell.outside_quotes.push_char(letter)
    }
  }

  Split { separator, cells }
}

pub fn Split.row(self) -> Row {
  var cells = List.filled_by(@cells.size, index => @cells[index].tidied(index >= layer_cell_count))
  drop_file_marks(edit cells, @separator)
  texts = cells.map(cell => {
    unquoted(cell) else fail Mistake { message: "A quotation mark is out of place." }
  })

  [base, soil, color, firmness, ..] = texts[..]
    else fail Mistake { message: "A layer needs a base, a soil, a color and a firmness." }
  Row { base, soil, color, firmness, later: texts[layer_cell_count..].list() }
}

// Spaces round a quoted cell don't count. In an unquoted later cell, a quotation mark is taken for
// inches, as in `3" cobbles`. That isn't dropped, since `17"0` would pass for a speed.
fn Cell.tidied(self, is_later: Bool) -> Text {
  if @is_quoted() { return @without_spaces() }
  if is_later { @written.replace(`"`, "\u{2033}") } else { @written }
}

// A line that's copied from a file may begin with a byte order mark, and end with a carriage return
// or two. That mark hides any quotation mark after it, so only such a line is cut again.
fn drop_file_marks(edit cells: List<Text>, separator: Char) {
  if cells[0].strip_prefix("\u{feff}") is some(first) {
    cells[0] = first
    cells = split_at(separator, cells.join("{separator}")).cells.map(cell => cell.written)
  }

  edit last = cells[cells.size - 1]
  last = last.strip_suffix("\r\r") else last.strip_suffix("\r") else last
}

// This is none if a quotation mark or a line break is out of place. In a quoted cell, two marks
// stand for one.
fn unquoted(cell: Str) -> Text? {
  opened = cell.strip_prefix(`"`) else {
    return if cell.has('"') or cell.has('\r') { none } else { cell }
  }

  inside = try opened.strip_suffix(`"`)
  if inside.replace(`""`, "").has('"') { none } else { inside.replace(`""`, `"`) }
}

fn Cell.is_quoted(self) -> Bool { @without_spaces().starts_with(`"`) }

// A line break stays, so that it's refused.
fn Cell.without_spaces(self) -> Str {
  unicode.trim_where(@written, letter => letter.is_space() and letter != '\r')
}

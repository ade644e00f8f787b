// What the rows of headings over a pasted log say about its columns.
import unicode
import ./borehole { Speed }
import ./entries { Mistake }
import ./pasted_row { Row }

// Both count only a row's later cells. The width is that of the widest row.
pub type Headings { speed_cell: Size?, width: Size }

pub fn Headings.new() -> Headings { Headings { speed_cell: none, width: 0 } }

// The speeds are in the first column that any row heads Vs.
pub fn Headings.add(edit self, row: Row) {
  if names_another_measure(row.base) {
    fail Mistake { message: "The first column has to be each layer's base, as a depth in meters." }
  }

  @width = max(@width, row.later.size)
  if row.later.find_where(names_speed) is some(found) {
    @speed_cell = min(found, @speed_cell else found)
  }
}

// If a remark can come before the speed, an extra cell may have put another number in its place.
pub fn Headings.may_have_shifted(self, row: Row) -> Bool {
  @speed_cell is some(at) and at > 0 and row.later.size > @width
}

// A blank or missing cell is no speed.
pub fn Headings.speed_in(self, row: Row) -> Speed? {
  entries.speed(try row.later.get(try @speed_cell))
}

fn names_speed(heading: Str) -> Bool { heading.trim().lower_ascii() is "vs" | "vs (m/s)" }

// Turkish pairs I with ı, and İ with i, so all four are taken for one letter. A keyboard that
// lacks them lacks ğ too.
fn names_another_measure(heading: Str) -> Bool {
  folded =
    heading.replace("ı", "i").replace("İ", "i").replace("ğ", "g").replace("Ğ", "g").lower_ascii()
  unicode.split_where(folded, letter => not unicode.is_letter(letter)).any(word => {
    word is "top" | "thickness" | "elevation" | "ft" | "feet" | "cm" | "mm"
      or word is "kot" | "kotu" | "kalinlik" | "kalinligi"
  })
}

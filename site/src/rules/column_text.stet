// A column as CSV, for a spreadsheet.
import csv
import ./column { Column }
import ./entries
import ./meters

// The first four columns and the last are a log's, so a column can be read back in as a borehole.
pub fn write(column: Column) -> Text {
  var out = csv.Writer.for_programs(',')
  out.write_row([
    "Base (m)", "Soil", "Color", "Firmness", "Top (m)", "Thickness (m)", "Height of base (m)",
    "Vs (m/s)",
  ])
  for row in column.rows {
    out.write_row([
      meters.show(row.base_cm),
      row.material.soil.label,
      row.material.color.label,
      row.material.firmness_word(),
      meters.show(row.top_cm),
      meters.show(row.thickness()),
      meters.show(column.surface_cm - row.base_cm),
      entries.show_speed(column.speed_of(row)),
    ])
  }

  out.take_text()
}

// Steps toward the proof that the column at a borehole is its log.
part of column

proof fn rows_are_the_log(rows: [Row], slices: [Slice], survey: Survey, side: Side) {
  spec log = survey.hole(side).log

  require shows_log(slices, log, side) and depth_of(slices) == log.depth()
  require is_unbroken(rows) and shows_beds(rows, slices, side)
  require every row in rows { is_as_logged(row, survey) }

  claim is_log(rows, log, side)

  prove every row in rows { lies_in_layer(row, log, side) }
  rows_count_the_layers(rows, log, side)
}

spec fn lies_in_layer(row: Row, log: Log, side: Side) -> Bool {
  layer = row.source.layer
  row.source.side == side
    and layer < log.size()
    and log.top(layer) <= row.top_cm
    and row.base_cm <= log.base(layer)
}

// Rows that leave no gap can't skip a layer, or repeat one.
proof fn rows_count_the_layers(rows: [Row], log: Log, side: Side) {
  require is_unbroken(rows) and every row in rows { lies_in_layer(row, log, side) }
  claim every i in 0..rows.size { rows[i].source.layer == i }

  if rows.size > 0 { rows_count_the_layers(rows[..rows.size - 1], log, side) }
}

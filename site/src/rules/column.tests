import ./helpers { Sketch, layer, survey_of }

fn summary(survey: Survey, offset_cm: Int) -> List<Text> {
  at(survey, Section(survey), offset_cm).rows
    .map(row => "{row.top_cm}-{row.base_cm} {row.material.soil.name}")
}

test "a lens shows only as far as it reaches, and a bed is named as in the nearer hole" {
  survey =
    survey_of([layer(200, :clay), layer(400, :sand), layer(600, :clay)], [layer(600, :silty_clay)])

  expect summary(survey, 30_00) == ["0-265 clay", "265-335 sand", "335-600 clay"]
  expect summary(survey, 30_01) == ["0-265 silty_clay", "265-335 sand", "335-600 silty_clay"]
  expect summary(survey, 42_00) == ["0-600 silty_clay"]
}

test "soft soil is added up, and rock is found" {
  layers = [
    layer(100, :sand, firmness: :soft),
    layer(300, :clay, firmness: :firm),
    layer(700, :peat, firmness: :very_soft),
    layer(800, :weathered_rock, firmness: :soft),
    layer(900, :graywacke, firmness: :hard),
  ]

  survey = survey_of(layers, layers)
  column = at(survey, Section(survey), 10_00)
  expect column.soft_thickness() == 500 and column.depth_to_rock() == 700
}

test "the column at a borehole is that borehole's log" (sketch: Sketch, side: Side) {
  survey = sketch.survey()
  column = at(survey, Section(survey), if side == :left { 0 } else { survey.distance_cm })
  hole = survey.hole(side)
  expect column.surface_cm == hole.surface_cm
  expect column.rows.map(row => (row.base_cm, row.material))
    == hole.log.layers.map(it => (Int(it.base_cm), it.material))
}

test "a column has no gaps and no empty rows" (sketch: Sketch, step: u8) {
  survey = sketch.survey()
  var depth = 0
  for row in at(survey, Section(survey), 60_00 * Int(step) / 255).rows {
    expect row.top_cm == depth and row.thickness() > 0
    depth = row.base_cm
  }
}

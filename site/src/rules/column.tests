import ../examples { Example }
import ./helpers { Site, Sketch, layer, link, mirrored, survey_of, uneven_survey, valley_survey }

fn summary(survey: Survey, offset_cm: Int) -> List<Text> {
  at(survey, Section(survey), offset_cm).rows
    .map(row => "{row.top_cm}-{row.base_cm} {row.material.soil.name}")
}

test "a lens shows only as far as it reaches, and a bed is named as in the nearer hole" {
  survey =
    survey_of([layer(200, :clay), layer(400, :sand), layer(600, :clay)], [layer(600, :silty_clay)])

  expect summary(survey, 30_00) == ["0-265 clay", "265-335 sand", "335-600 clay"]
  expect summary(survey, 30_01) == ["0-265 silty_clay", "265-335 sand", "335-600 silty_clay"]
  expect summary(survey, 42_00) == ["0-600 silty_clay"]
}

test "soft soil is added up, and rock is found" {
  layers = [
    layer(100, :sand, firmness: :soft),
    layer(300, :clay, firmness: :firm),
    layer(700, :peat, firmness: :very_soft),
    layer(800, :weathered_rock, firmness: :soft),
    layer(900, :graywacke, firmness: :hard),
  ]

  survey = survey_of(layers, layers)
  column = at(survey, Section(survey), 10_00)
  expect column.soft_thickness() == 500 and column.depth_to_rock() == 700
}

test "the column at a borehole is that borehole's log" (sketch: Sketch, side: Side) {
  survey = sketch.survey()
  column = at(survey, Section(survey), if side == :left { 0 } else { survey.distance_cm })
  hole = survey.hole(side)
  expect column.surface_cm == hole.surface_cm
  expect column.rows.map(row => (row.base_cm, row.material))
    == hole.log.layers.map(it => (Int(it.base_cm), it.material))
}

test "a column has no gaps and no empty rows" (sketch: Sketch, step: u8) {
  survey = sketch.survey()
  var depth = 0
  for row in at(survey, Section(survey), 60_00 * Int(step) / 255).rows {
    expect row.top_cm == depth and row.thickness() > 0
    depth = row.base_cm
  }
}

// Moves each log's rock under its soil, and releases the pins that then join one to the other.
fn with_rock_lowest(take survey: Survey) -> Survey {
  for side in Side.all {
    materials = survey.hole(side).log.layers.map(it => it.material)
    for index, material in materials.sorted_by(it => it.soil.is_rock()) {
      survey.describe(side, index, material)
    }
  }

  for pin in copy survey.decisions.pins {
    (left, right) = (survey.left.log.material(pin.left), survey.right.log.material(pin.right))
    if left.soil.is_rock() != right.soil.is_rock() { survey.release(pin) }
  }

  survey
}

test "no column has soil under rock, if no log or connection puts it there" (site: Site) {
  survey = with_rock_lowest(site.survey())
  section = Section(survey)
  for offset_cm in 0..=survey.distance_cm {
    column = at(survey, section, offset_cm)
    rock_cm = column.depth_to_rock() else continue
    expect column.rows.all(row => row.top_cm < rock_cm or row.material.soil.is_rock())
  }
}

test "layers below the other hole's stop keep their depths, until the base cuts them off" {
  for (offset_cm, under_fill) in [
    (18_00, "200-1400 clay, 1400-2200 sand, 2200-2600 weathered_rock, 2600-3100 graywacke"),
    (30_00, "200-1400 clay, 1400-2110 sand"),
    (40_00, "200-1285 clay"),
    (54_00, "200-1040 clay"),
  ] {
    expected = "0-200 fill, {under_fill}"
    expect summary(uneven_survey(), offset_cm).join(", ") == expected
    expect summary(mirrored(uneven_survey()), 60_00 - offset_cm).join(", ") == expected
  }
}

test "rock keeps its depth where the other hole stopped in the sand just over it" {
  expect summary(uneven_survey(14_00, [layer(20_00, :sand, :yellow)]), 30_00) == [
    "0-200 fill",
    "200-1400 clay",
    "1400-2200 sand",
    "2200-2600 weathered_rock",
    "2600-2730 graywacke",
  ]
}

test "nothing below the stop rises where the other hole ends in a layer that tapers" {
  survey = uneven_survey(9_00, [layer(10_00, :gravel, firmness: :stiff)])
  section = Section(survey)
  expect section.has(:tapers(:right, 2))
  for offset_cm in 0..=60_00 {
    for row in at(survey, section, offset_cm).rows {
      match row.material.soil {
        :sand => expect row.top_cm >= 14_00
        :weathered_rock => expect row.top_cm >= 22_00
        :graywacke => expect row.top_cm >= 26_00
        else => {}
      }
    }
  }

  expect at(survey, section, 30_00).depth() == 25_00
  expect summary(survey, 60_00) == ["0-200 fill", "200-900 clay", "900-1000 gravel"]
  expect summary(survey, 0) == [
    "0-200 fill",
    "200-1400 clay",
    "1400-2200 sand",
    "2200-2600 weathered_rock",
    "2600-4000 graywacke",
  ]
}

test "rock that both holes met runs straight between them, though one hole is deeper" {
  survey = Example.shore.survey()
  expect at(survey, Section(survey), 50_00).depth_to_rock() == 21_36
}

test "soil rests on the rock that the shorter hole ended in" {
  for (offset_cm, soil, rock) in [
    (
      50_00,
      "200-620 clay, 620-900 sand, 900-1300 gravel",
      ", 1300-1790 weathered_rock, 1790-2000 graywacke",
    ),
    (70_00, "200-1040 clay, 1040-1600 sand, 1600-2400 gravel", ""),
  ] {
    expected = "0-200 fill, {soil}{rock}"
    expect summary(valley_survey(), offset_cm).join(", ") == expected
    expect summary(mirrored(valley_survey()), 100_00 - offset_cm).join(", ") == expected
  }
}

test "rock that both holes ended in lies under all the soil, though none of it is connected" {
  survey = valley_survey([
    layer(32_00, :weathered_rock, :brown, :stiff),
    layer(38_00, :graywacke, :dark_gray, :hard),
  ])
  expect summary(survey, 50_00) == [
    "0-200 fill",
    "200-620 clay",
    "620-900 sand",
    "900-1210 gravel",
    "1210-1700 weathered_rock",
    "1700-1860 weathered_rock",
    "1860-2190 graywacke",
    "2190-2400 graywacke",
  ]

  rows = at(survey, Section(survey), 50_00).rows
  expect rows[4..].map(row => row.source.side) == [:left, :right, :left, :right]
  expect rows[1..].all(row => row.is_tapering)
}

test "a pinned bed is in every column, though it's a very small share of the layer that splits" {
  var survey = survey_of([layer(50, :clay)], [layer(1, :peat), layer(1000, :clay)])
  survey.pin(link(0, 0))
  survey.pin(link(0, 1))
  for offset_cm in [30_01, 45_00, 59_99] { expect summary(survey, offset_cm)[0] == "0-1 peat" }
  for offset_cm in 0..=60_00 {
    expect Section(survey).slices_at(offset_cm)[0].thickness() == 1
  }
}

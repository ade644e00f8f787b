import ./borehole { Borehole }
import ./helpers { hole, layer, link, survey_of }

test "a score worked out by hand" {
  survey = survey_of(
    [layer(400, :clay, :gray, :soft)],
    [layer(300, :fill), layer(800, :silty_clay, :dark_gray, :firm)],
  )

  // The description scores 88% of (50 + 14 + 19.5), or 73. The offset is 3 m of the 10 m that's
  // tolerated, which loses 60% of 30%.
  expect of(survey, link(0, 1))
    == Likeness { soil: 88, color: 70, firmness: 65, position: 70, total: 59 }
}

test "clay and gravel don't match, however alike they are otherwise" {
  expect of(survey_of([layer(400, :clay)], [layer(400, :gravel)]), link(0, 0)).total == 0
}

test "soils of different families match only where loggers confuse them" (a: Soil, b: Soil) {
  if a.family == b.family { return }
  confused: List<(Soil, Soil, Int)> = [
    (:marl, :clay, 70), (:marl, :silty_clay, 70), (:peat, :clay, 40), (:peat, :silty_clay, 40),
    (:peat, :silt, 40), (:weathered_rock, :gravel, 45), (:fill, :gravel, 35),
    (:fill, :gravelly_sand, 35),
  ]
  expected = confused.first_where(it => (it.0, it.1) == (a, b) or (it.0, it.1) == (b, a))?.2 else 0
  expect of(survey_of([layer(400, a)], [layer(400, b)]), link(0, 0)).total == expected
}

test "a bed may lie level, or follow the ground" {
  valley = hole([layer(200, :clay), layer(400, :sand)])
  hill = hole([layer(200, :clay), layer(400, :sand), layer(1200, :silt), layer(1400, :sand)], 10_00)
  survey = Survey(valley, hill, 60_00)
  expect of(survey, link(1, 1)).position == 100
  expect of(survey, link(1, 3)).position == 100
  expect of(survey, link(0, 3)).position == 80
}

test "it doesn't matter which hole is on the left" (a: Borehole, b: Borehole) {
  (survey, mirrored) = (Survey(a, b, 60_00), Survey(b, a, 60_00))
  for left in 0..survey.left.log.size() {
    for right in 0..survey.right.log.size() {
      found = of(survey, link(left, right))
      expect found == of(mirrored, link(right, left)) and 0 <= found.total <= 100
    }
  }
}

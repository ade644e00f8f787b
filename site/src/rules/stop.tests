import ./helpers { hole, layer, link, survey_of }

test "a layer is below the stop from the very depth at which the other hole ended" {
  deep = [layer(500, :clay), layer(700, :sand), layer(900, :graywacke)]
  expect first_below(survey_of(deep, [layer(500, :clay)]), [], :left) == 1
  expect first_below(survey_of(deep, [layer(501, :clay)]), [], :left) == 2
  expect first_below(survey_of(deep, [layer(701, :clay)]), [], :left) == 3
  expect first_below(survey_of(deep, [layer(500, :clay)]), [], :right) == 1
  expect first_below(survey_of([], deep), [], :right) == 0
}

test "a layer isn't below the stop if it, or one under it, is connected" {
  deep = [layer(500, :clay), layer(700, :sand), layer(800, :clay), layer(900, :graywacke)]
  expect first_below(survey_of(deep, [layer(500, :clay)]), [link(2, 0)], :left) == 3
}

test "the stop is a depth from the ground, whatever the ground's height" {
  deep = hole([layer(500, :clay), layer(900, :graywacke)])
  for surface_cm in [-20_00, 20_00] {
    expect first_below(Survey(deep, hole([layer(500, :clay)], surface_cm), 60_00), [], :left) == 1
  }
}

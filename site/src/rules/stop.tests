import ./helpers { hole, layer, link, survey_of }
import ./soil { Soil }

test "a layer is below the stop from the very depth at which the other hole ended" {
  deep = [layer(500, :clay), layer(700, :sand), layer(900, :graywacke)]
  expect first_below(survey_of(deep, [layer(500, :clay)]), [], :left) == 1
  expect first_below(survey_of(deep, [layer(501, :clay)]), [], :left) == 2
  expect first_below(survey_of(deep, [layer(701, :clay)]), [], :left) == 3
  expect first_below(survey_of(deep, [layer(500, :clay)]), [], :right) == 1
  expect first_below(survey_of([], deep), [], :right) == 0
}

test "a layer isn't below the stop if it, or one under it, is connected" {
  deep = [layer(500, :clay), layer(700, :sand), layer(800, :clay), layer(900, :graywacke)]
  expect first_below(survey_of(deep, [layer(500, :clay)]), [link(2, 0)], :left) == 3
}

test "the stop is a depth from the ground, whatever the ground's height" {
  deep = hole([layer(500, :clay), layer(900, :graywacke)])
  for surface_cm in [-20_00, 20_00] {
    expect first_below(Survey(deep, hole([layer(500, :clay)], surface_cm), 60_00), [], :left) == 1
  }
}

test "no layer is below the stop of a hole that ends in unconnected rock" (soil: Soil) {
  (deep, short) = ([layer(500, :clay), layer(900, :sand)], [layer(200, :clay), layer(500, soil)])
  first = if soil is :limestone | :weathered_rock | :graywacke { 2 } else { 1 }
  expect first_below(survey_of(deep, short), [link(0, 0)], :left) == first
  expect first_below(survey_of(short, deep), [link(0, 0)], :right) == first
}

test "only a hole's last layer decides whether it merely stopped" {
  deep = [layer(500, :weathered_rock), layer(900, :sand)]
  in_rock = survey_of(deep, [layer(200, :weathered_rock), layer(500, :graywacke)])
  expect first_below(in_rock, [link(0, 0)], :left) == 2
  expect first_below(in_rock, [link(0, 1)], :left) == 1
  through_rock = survey_of(deep, [layer(200, :graywacke), layer(500, :clay)])
  expect first_below(through_rock, [], :left) == 1
}

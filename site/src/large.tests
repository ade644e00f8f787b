import test_tabs { css }
import ./pages { move_to, open_with, shaking_at, stretch_titles, vs30_rows }
import ./rules/borehole { Layer, max_layers }
import ./rules/helpers { layer, survey_of }

with test_tabs

// Every pair of these layers is a candidate, which is the most work that a suggestion can be.
test "two full logs of like layers are joined" {
  set_time_limit(120s)
  layers = List.filled_by(max_layers, index => layer((index + 1) * 5, :clay))
  tab = open_with(survey_of(layers, layers))
  tab.type("Weight of position", "0")
  expect tab.count(css(".bed")) == max_layers and tab.count(css(".wedge")) == 0
}

test "a full log below the stop of another keeps its depths" {
  set_time_limit(120s)
  deep = List.filled_by(max_layers, index => layer((index + 1) * 20_00, :graywacke))
  short = List.filled_by(max_layers, index => layer((index + 1) * 20, :clay))
  tab = open_with(survey_of(deep, short))
  expect tab.count(css(".wedge")) == 2 * max_layers
  move_to(tab, 18_00)
  expect tab.texts(css(".column td")).last_items(4) == ["1400.00", "1406.00", "6.00", ""]
}

test "a full log of soil rests on a full log of rock that ended far above it" {
  set_time_limit(120s)
  deep = List.filled_by(max_layers, index => layer((index + 1) * 20_00, :clay))
  short = List.filled_by(max_layers, index => layer((index + 1) * 20, :graywacke))
  tab = open_with(survey_of(deep, short))
  expect tab.count(css(".wedge")) == 2 * max_layers
  move_to(tab, 30_00)

  // Halfway between the tips, the soil has half of the 1,406 m that it has where the rock ends.
  expect tab.texts(css(".figures dd"))[2] == "703.00 m"
}

// All 200 beds are in the top 30 m, and each has another speed, which makes the longest fractions.
test "two full logs with a speed for every layer have their Vs30" {
  set_time_limit(120s)
  clays = List.filled_by(max_layers, index => layer((index + 1) * 30, :clay, speed: 3801 + index))
  rocks = clays.map(it => layer(it.base_cm, :graywacke, speed: it.base_cm / 30 + 3900))
  tab = open_with(survey_of(clays, rocks))
  expect shaking_at(tab, 30_00) == ["3900 m/s", "ZA"] and tab.count(css(".column tbody tr")) == 200
  expect stretch_titles(tab) == ["ZA from 0.00 to 60.00 m"]
  lines = vs30_rows(tab)
  expect lines[0] == "0.00,3850,ZA," and lines[100] == "60.00,3950,ZA,"
}

fn clay_with_rock_at(rock: Size) -> List<Layer> {
  List.filled_by(max_layers, it => layer((it + 1) * 5, if it == rock { :graywacke } else { :clay }))
}

// Every clay of the left hole is under its rock, and every clay of the right one is over its own.
test "the first rock is joined from the top of one full log to the bottom of the other" {
  set_time_limit(120s)
  tab = open_with(survey_of(clay_with_rock_at(0), clay_with_rock_at(max_layers - 1)))
  expect tab.count(css(".wedge")) == 2
  tab.click("Join the first rock")
  expect tab.count(css(".match")) == 1 and tab.count(css(".wedge")) == 2 * max_layers - 2
}

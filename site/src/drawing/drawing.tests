import test_tabs { BrowserTab, css }
import ../pages { lens_survey, open_with }
import ../rules/helpers { layer, mirrored, survey_of, uneven_survey, valley_survey }
import ../rules/soil { Color, Soil }
import ../rules/survey { Survey }

with test_tabs

fn dotted_lines(tab: BrowserTab) -> Text { tab.attribute(css(".seams"), "d") else "" }

// In these tests a meter of height is 50 units, with 5 m at y = 74, and a meter along is 5.3 units.
test "the beds are drawn where the logs put them" {
  tab = open_with(lens_survey())
  expect tab.count(css(".bed")) == 4
  expect tab.attribute(css(".bed.wedge .outline"), "points")
    == "226.0,174.0 385.0,211.5 491.0,248.0 597.0,284.0 597.0,284.0 491.0,283.0 385.0,281.5 226.0,274.0"
}

test "the holes and the scales are labeled" {
  tab = open_with(lens_survey())
  expect tab.texts(css(".hole-left .soil")) == ["Clay", "Sand", "Clay", "Graywacke"]
  expect tab.texts(css(".hole-right .depth")) == ["7.00", "9.00"]
  expect tab.texts(css(".height-tick")) == ["-4", "-2", "0", "2", "4"]
  expect tab.texts(css(".offset-tick")) == ["0 m", "20 m", "40 m", "60 m", "80 m", "100 m"]
  expect tab.attribute(css(".height-tick", text: "-4"), "y") == "528"
  expect tab.attribute(css(".offset-tick", text: "40 m"), "x") == "438"
  expect tab.texts(css(".hole > g:first-child text")) == ["A", "5.00 m", "B", "4.00 m"]
  expect tab.is_visible("Vertical scale ×9.4")
}

test "the line between a split's branches and the end of the drilling are dotted" {
  tab = open_with(lens_survey())
  expect dotted_lines(tab)
    == [
      "M597.0,284.0 756.0,299.0",
      "M226.0,524.0 385.0,539.0",
      "M385.0,539.0 491.0,549.0",
      "M491.0,549.0 597.0,559.0",
      "M597.0,559.0 756.0,574.0",
    ].join("")
}

test "a split is dotted only as far as its branches are the same layer" {
  tab = open_with(
    survey_of([layer(1000, :silty_clay)], [layer(500, :clay), layer(1000, :sandy_clay)])
  )
  expect dotted_lines(tab)
    .starts_with("M226.0,324.0 385.0,324.0M385.0,324.0 491.0,324.0M226.0,574.0 ")
  expect (tab.attribute(css(".contacts"), "d") else "").contains("M597.0,324.0 756.0,324.0")
}

test "each layer is drawn in its hole at its recorded height and thickness" {
  tab = open_with(lens_survey())
  for (side, number, top, height) in [
    ("left", 2, "174", "100"), ("left", 4, "374", "150"), ("right", 1, "124", "350"),
  ] {
    block = css(".hole-{side} .layer:nth-of-type({number + 1}) > rect[stroke]")
    expect tab.attribute(block, "y") == top and tab.attribute(block, "height") == height
  }
}

test "a wedge from the right ends short of the left hole" {
  survey = lens_survey()
  tab = open_with(Survey(survey.right, survey.left, survey.distance_cm))
  expect tab.attribute(css(".bed.wedge .outline"), "points")
    == "385.0,284.0 491.0,248.0 597.0,211.5 756.0,174.0 756.0,274.0 597.0,281.5 491.0,283.0 385.0,284.0"
}

test "a bed changes from one hole's description to the other's" {
  tab = open_with(survey_of([layer(500, :clay, :gray)], [layer(500, :silty_clay, :green_gray)]))
  expect tab.attribute(css("stop:first-child"), "stop-color") == Color.gray.paint
  expect tab.attribute(css("stop:last-child"), "stop-color") == Color.green_gray.paint
  expect tab.attribute(css(".bed g > :first-child"), "fill") == "url(#hatch-{Int(Soil.clay.hatch)})"
  expect tab.attribute(css(".bed g > :last-child"), "fill")
    == "url(#hatch-{Int(Soil.silty_clay.hatch)})"
}

// Here a meter of height is 12.5 units. The base passes the three tops at 38.61, 28.91 and 24.06 m.
test "the tops of layers below the stop run level until they meet the base" {
  tab = open_with(uneven_survey())
  for (bed, top_y, tip_x) in [(2, 249.0, 567.0), (3, 349.0, 481.4), (4, 399.0, 438.5)] {
    points = (tab.attribute(css("#paint-{bed} + .outline"), "points") else "").split(' ').list()
    tops = points[..points.size / 2].map(it => it.split(',').list().filter_map(n => n.to_float()))
    expect tops.all(top => top[1] == top_y)
    expect tops[0][0] == 226.0 and tops[tops.size - 1][0] == tip_x
  }

  expect tab.count(css(".connections em", text: "tapers out")) == 3
}

test "the contacts of layers below the stop end at the base, which is dotted all the way" {
  tab = open_with(uneven_survey())
  contacts = tab.attribute(css(".contacts"), "d") else ""
  expect contacts.ends_with(
    [
      "M226.0,249.0 385.0,249.0M385.0,249.0 491.0,249.0M491.0,249.0 567.0,249.0",
      "M226.0,349.0 385.0,349.0M385.0,349.0 481.4,349.0",
      "M226.0,399.0 385.0,399.0M385.0,399.0 438.5,399.0",
    ].join("")
  )
  expect dotted_lines(tab).split('M').list()[1..].sorted() == [
    "226.0,574.0 385.0,461.5",
    "385.0,461.5 491.0,337.8",
    "491.0,337.8 597.0,214.0",
    "597.0,214.0 756.0,199.0",
  ]

  from_right = open_with(mirrored(uneven_survey())).attribute(css(".contacts"), "d") else ""
  expect from_right.ends_with("M543.5,399.0 597.0,399.0M597.0,399.0 756.0,399.0")
}

// Here 3 m of height is 50 units. The rock's top is 2 m down at 30 m along, 13 m down at 50 m, and
// meets the base 24 m down at 70 m.
test "the rock that the shorter hole ended in slopes down under the other's soil" {
  tab = open_with(valley_survey())
  expect tab.attribute(css("#paint-4 + .outline"), "points")
    == "226.0,107.3 385.0,107.3 491.0,290.7 597.0,474.0 597.0,474.0 491.0,372.3 385.0,270.7 226.0,140.7"
  expect dotted_lines(tab).split('M').list()[1..].sorted() == [
    "226.0,240.7 385.0,340.7",
    "385.0,340.7 491.0,407.3",
    "491.0,407.3 597.0,474.0",
    "597.0,474.0 756.0,574.0",
  ]
}

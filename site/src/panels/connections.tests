import test_tabs { css }
import ../pages { decide, lens_survey, move_to, open_with, rows, verdict }
import ../rules/helpers { layer, link, survey_of, valley_survey }

with test_tabs

test "every layer is listed, as connected or as tapering out" {
  tab = open_with(lens_survey())
  expect tab.texts(css(".bed-end")).chunks(2).map(ends => ends.join(" | ")) == [
    "Clay 0.00–2.00 m | Silty clay 0.00–7.00 m",
    "Sand 2.00–4.00 m | tapers out",
    "Clay 4.00–6.00 m | Silty clay 0.00–7.00 m",
    "Graywacke 6.00–9.00 m | Graywacke 7.00–9.00 m",
  ]
  expect tab.texts(css(".match")) == ["88%", "88%", "100%"]
  tab.click("Clay 4.00–6.00 m")
  expect verdict(tab) == "88% match, Suggested"
}

test "a pinned branch of a layer of one centimeter is listed, drawn and in the column" {
  var survey = survey_of([layer(1, :clay)], [layer(100, :peat), layer(200, :clay)])
  survey.pin(link(0, 0))
  survey.pin(link(0, 1))
  tab = open_with(survey)
  expect tab.count(css(`.connections .pin[aria-pressed="true"]`)) == 2

  // A centimeter is 2.5 units here, and the ground is at 74.
  expect (tab.attribute(css("#paint-0 + .outline"), "points") else "").ends_with(
    "756.0,324.0 599.1,249.0 494.5,199.0 389.9,149.0 233.0,74.0"
  )
  move_to(tab, 45_00)
  expect rows(tab, "column", 4)[0] == "Firm gray peat as in Hole | 0.00 | 0.75 | 0.75"
}

test "the deeper hole's soil is listed above the rock that the other ended in" {
  tab = open_with(valley_survey())
  expect tab.texts(css(".bed-end")).chunks(2).map(ends => ends.join(" | ")) == [
    "Fill 0.00–2.00 m | Fill 0.00–2.00 m",
    "tapers out | Clay 2.00–14.00 m",
    "tapers out | Sand 14.00–22.00 m",
    "tapers out | Gravel 22.00–30.00 m",
    "Weathered rock 2.00–4.00 m | tapers out",
    "Graywacke 4.00–10.00 m | tapers out",
  ]
}

test "a cut keeps its place in the list, so a second press takes it back" {
  tab = open_with(lens_survey())
  for row in [1, 3, 4] {
    decide(tab, row, "cut")
    expect tab.count(css(".cut-mark")) == 1
    decide(tab, row, "cut")
    expect tab.count(css(".cut-mark")) == 0
  }
}

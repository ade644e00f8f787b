import json
import ./decisions { CrossesPin }
import ./helpers { Sketch, basin_survey, layer, link, survey_of }

fn three_by_three() -> Survey {
  layers = [layer(100, :fill), layer(300, :clay), layer(600, :sand)]
  survey_of(layers, layers)
}

test "a pin that would cross another is refused, but one that shares its layer isn't" {
  var survey = three_by_three()
  survey.pin(link(1, 1))
  expect survey.pin(link(0, 2)) fails CrossesPin { pin: Link { left: 1, right: 1 } }
  expect survey.pin(link(2, 0)) fails CrossesPin { .. }
  survey.pin(link(1, 2))
  expect survey.decisions.pins == [link(1, 1), link(1, 2)]
}

test "the latest decision about a link is the one that stands" {
  var survey = three_by_three()
  survey.pin(link(1, 1))
  survey.pin(link(1, 1))
  expect survey.decisions.pins == [link(1, 1)]
  survey.cut(link(1, 1))
  expect survey.decisions.pins.is_empty() and survey.decisions.cuts == [link(1, 1)]
  survey.release(link(1, 1))
  expect survey.decisions == Decisions()
}

test "pins and cuts stay with their layers as others come and go" {
  var survey = three_by_three()
  survey.pin(link(1, 1))
  survey.cut(link(2, 2))
  survey.add_layer(:right, layer(200, :peat))
  expect survey.decisions.pins == [link(1, 2)] and survey.decisions.cuts == [link(2, 3)]
  survey.remove_layer(:left, 0)
  expect survey.decisions.pins == [link(0, 2)] and survey.decisions.cuts == [link(1, 3)]
  survey.remove_layer(:right, 2)
  expect survey.decisions.pins.is_empty() and survey.decisions.cuts == [link(1, 2)]
}

test "a pin above a layer that comes or goes stays where it is" (side: Side) {
  var survey = three_by_three()
  survey.pin(link(0, 1))
  survey.add_layer(side, layer(400, :peat))
  expect survey.decisions.pins == [link(0, 1)]
  survey.remove_layer(side, 3)
  expect survey.decisions.pins == [link(0, 1)]
}

test "a file whose pins cross, or name a missing layer, isn't read" {
  var survey = three_by_three()
  survey.pin(link(0, 1))
  survey.pin(link(2, 2))
  saved = json.encode(survey)
  expect json.try_decode<Survey>(saved) == survey
  for wrong in [`{"left":2,"right":0}`, `{"left":3,"right":2}`] {
    expect json.try_decode<Survey>(saved.replace(`{"left":2,"right":2}`, wrong)) is none
  }
}

test "pins and cuts are read once each, however often they're written" (
  sketch: Sketch,
  repeats: List<u8>,
) {
  survey = sketch.survey()
  (pins, cuts) =
    (repeated(survey.decisions.pins, repeats), repeated(survey.decisions.cuts, repeats))
  written = "\{\"pins\":{json.encode(pins)},\"cuts\":{json.encode(cuts)}}"
  text = json.encode(survey).replace(json.encode(survey.decisions), written)
  expect json.try_decode<Survey>(text) == survey
}

// Each of `repeats` chooses a link to write again, and a later place for it.
fn repeated(take links: List<Link>, repeats: [u8]) -> List<Link> {
  if links.is_empty() { return links }
  for choice in repeats {
    from = Int(choice) % links.size
    links.insert(links.size - Int(choice) % (links.size - from), links[from])
  }

  links
}

test "a file that both pins and cuts one link isn't read" {
  var survey = three_by_three()
  survey.pin(link(0, 1))
  survey.cut(link(2, 2))
  saved = json.encode(survey).replace(json.encode(link(2, 2)), json.encode(link(0, 1)))
  expect json.try_decode<Survey>(saved) is none
}

test "a section is read and written just as earlier versions wrote it" {
  saved = [
    `{"left":{"name":"Hole","surface_cm":0,"log":{"layers":[`,
    `{"base_cm":100,"material":{"soil":"fill","color":"gray","firmness":"firm"}},`,
    `{"base_cm":300,"material":{"soil":"clay","color":"gray","firmness":"firm"}}]}},`,
    `"right":{"name":"Hole","surface_cm":0,"log":{"layers":[`,
    `{"base_cm":200,"material":{"soil":"clay","color":"gray","firmness":"firm"}}]}},`,
    `"decisions":{"pins":[{"left":1,"right":0}],"cuts":[{"left":0,"right":0}]},`,
    `"distance_cm":6000,"settings":{"least_match":55,"position_weight":60,"reach":70}}`,
  ].join("")
  var survey = survey_of([layer(100, :fill), layer(300, :clay)], [layer(200, :clay)])
  survey.pin(link(1, 0))
  survey.cut(link(0, 0))
  expect json.try_decode<Survey>(saved) == survey and json.encode(survey) == saved
}

test "a file with a speed that couldn't be typed isn't read" {
  saved = json.encode(basin_survey())
  expect json.try_decode<Survey>(saved) == basin_survey()
  wrong = each("29", "4001", "180.5", `"fast"`)
  expect json.try_decode<Survey>(saved.replace(`"speed":120`, "\"speed\":{wrong}")) is none
}

import ./helpers { Sketch, layer, link, survey_of }

fn clay_with_sand_in_it() -> Survey {
  survey_of(
    [layer(100, :fill), layer(700, :clay), layer(900, :gravel)],
    [
      layer(100, :fill), layer(300, :clay), layer(450, :sand), layer(700, :clay),
      layer(900, :gravel),
    ],
  )
}

test "a bed splits round a lens, which is left unmatched" {
  expect connections(clay_with_sand_in_it()) == [link(0, 0), link(1, 1), link(1, 3), link(2, 4)]
}

test "a bed that was described differently is still connected" {
  survey =
    survey_of([layer(300, :clay, :gray, :soft)], [layer(400, :silty_clay, :blue_gray, :firm)])
  expect connections(survey) == [link(0, 0)]
}

test "like layers pair off by position, without a zigzag" {
  layers = [layer(100, :clay), layer(200, :clay), layer(300, :clay)]
  expect connections(survey_of(layers, layers)) == [link(0, 0), link(1, 1), link(2, 2)]
}

test "a pin stays however poor its match, and the suggestions make way for it" {
  var survey = clay_with_sand_in_it()
  survey.pin(link(2, 2))
  expect connections(survey) == [link(0, 0), link(1, 1), link(2, 2), link(2, 4)]
  survey.settings.least_match = 100
  expect connections(survey) == [link(0, 0), link(1, 1), link(2, 2)]
}

test "a cut link isn't suggested again" {
  var survey = clay_with_sand_in_it()
  survey.cut(link(1, 1))
  expect connections(survey) == [link(0, 0), link(1, 3), link(2, 4)]
}

test "a hole with no layers has no connections" {
  expect connections(survey_of([], [layer(100, :clay)])).is_empty()
}

test "the search proposes only what the rules allow" (sketch: Sketch) {
  survey = sketch.survey()
  expect connections(survey) == proposal(survey)
}

fn worth(survey: Survey, links: [Link]) -> Int {
  var total = 0
  for index, each_link in links {
    total += gain_of(survey, each_link)
    is_split = links[..index].any(it => it.left == each_link.left or it.right == each_link.right)
    if is_split { total -= split_cost(survey) }
  }

  total
}

// Tries every way of adding some of `rest` to `chosen`.
fn best_worth(survey: Survey, chosen: List<Link>, rest: [Link]) -> Int {
  next = rest.first() else return worth(survey, chosen)
  without = best_worth(survey, chosen, rest[1..])
  if chosen.any(it => it.crosses(next)) { return without }
  max(without, best_worth(survey, chosen + [next], rest[1..]))
}

test "no other set of links is better" (sketch: Sketch) {
  survey = sketch.survey(most_layers: 4)
  links = candidates(survey).map(candidate => candidate.link)
  expect worth(survey, connections(survey)) == best_worth(survey, [], links)
}

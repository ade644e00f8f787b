import ./helpers { layer, link, survey_of }

test "an unmatched layer lies between the branches of the bed that splits round it" {
  survey = survey_of(
    [layer(100, :fill), layer(700, :clay)],
    [layer(300, :clay), layer(450, :sand), layer(700, :clay), layer(900, :gravel)],
  )

  expect in_order(survey, [link(1, 0), link(1, 2)]) == [
    :tapers(:left, 0),
    :connects(link(1, 0)),
    :tapers(:right, 1),
    :connects(link(1, 2)),
    :tapers(:right, 3),
  ]
}

test "a wedge of soil lies over a wedge of rock, whichever hole has the rock" {
  (rock, clay) = ([layer(300, :graywacke)], [layer(900, :clay, firmness: :hard)])
  expect in_order(survey_of(rock, clay), []) == [:tapers(:right, 0), :tapers(:left, 0)]
  expect in_order(survey_of(clay, rock), []) == [:tapers(:left, 0), :tapers(:right, 0)]
}

test "a layer below the stop lies under the other hole's wedges, even if it seems younger" {
  deep = [layer(500, :clay), layer(900, :sand, firmness: :soft)]
  short = [layer(400, :clay), layer(500, :marl, firmness: :hard)]
  expect in_order(survey_of(deep, short), [link(0, 0)])[1..]
    == [:tapers(:right, 1), :tapers(:left, 1)]
  expect in_order(survey_of(short, deep), [link(0, 0)])[1..]
    == [:tapers(:left, 1), :tapers(:right, 1)]
}

test "the rock that a hole ended in lies under the other's soil, however deep that goes" {
  deep = [layer(500, :clay), layer(900, :sand, firmness: :soft)]
  short = [layer(400, :clay), layer(500, :limestone)]
  expect in_order(survey_of(deep, short), [link(0, 0)])[1..]
    == [:tapers(:left, 1), :tapers(:right, 1)]
  expect in_order(survey_of(short, deep), [link(0, 0)])[1..]
    == [:tapers(:right, 1), :tapers(:left, 1)]
}

import ./helpers { layer, link, survey_of }

test "an unmatched layer lies between the branches of the bed that splits round it" {
  survey = survey_of(
    [layer(100, :fill), layer(700, :clay)],
    [layer(300, :clay), layer(450, :sand), layer(700, :clay), layer(900, :gravel)],
  )

  expect in_order(survey, [link(1, 0), link(1, 2)]) == [
    :tapers(:left, 0),
    :connects(link(1, 0)),
    :tapers(:right, 1),
    :connects(link(1, 2)),
    :tapers(:right, 3),
  ]
}

test "a wedge of soil lies over a wedge of rock, whichever hole has the rock" {
  (rock, clay) = ([layer(300, :graywacke)], [layer(900, :clay, firmness: :hard)])
  expect in_order(survey_of(rock, clay), []) == [:tapers(:right, 0), :tapers(:left, 0)]
  expect in_order(survey_of(clay, rock), []) == [:tapers(:left, 0), :tapers(:right, 0)]
}

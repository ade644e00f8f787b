import ./column
import ./guesses
import ./helpers {
  Site, Sketch, a_to_b, buried_valley, graywacke, joining_first_rock, layer, limestone, link,
  mirrored, soft_clay, weathered,
}
import ./section { Section }
import ./suggest { connections }

test "the first rocks are connected however low their match, but only when that's asked for" {
  expect connections(buried_valley()) == [link(0, 0)]
  var survey = joining_first_rock(buried_valley())
  survey.settings.least_match = each(55, 100)
  expect connections(survey) == [link(0, 0), link(1, 1)]
}

test "the join takes the place of a better connection that it crosses" {
  survey = a_to_b([limestone(2_00), soft_clay(10_00)], [soft_clay(10_00), graywacke(12_00)])
  expect connections(survey) == [link(1, 0)]
  expect connections(joining_first_rock(survey)) == [link(0, 1)]
}

test "a joined layer can still split, and deeper rock is suggested as usual" {
  var survey =
    joining_first_rock(a_to_b([graywacke(10_00)], [layer(2_00, :limestone), graywacke(10_00)]))
  expect connections(survey) == [link(0, 0), link(0, 1)]
  survey = joining_first_rock(
    a_to_b([weathered(2_00), graywacke(10_00)], [layer(2_00, :limestone), graywacke(10_00)])
  )
  expect connections(survey) == [link(0, 0), link(1, 1)]
}

test "marl isn't rock, and an empty hole has none" {
  rockless = [soft_clay(4_00), layer(10_00, :marl)][..each(0, 2)].list()
  survey = a_to_b(rockless, [graywacke(10_00)])
  expect join(joining_first_rock(survey)) == :refused(:no_rock_in(:left))
  expect join(joining_first_rock(mirrored(survey))) == :refused(:no_rock_in(:right))
  expect join(joining_first_rock(a_to_b(rockless, rockless))) == :refused(:no_rock_in_either)
}

test "a cut outranks the join, and no deeper rock is joined in its place" {
  var survey = joining_first_rock(
    a_to_b(
      [soft_clay(4_00), weathered(6_00), graywacke(10_00)],
      [soft_clay(28_00), graywacke(34_00)],
    )
  )
  survey.cut(link(1, 1))
  expect join(survey) == :refused(:cut) and connections(survey) == [link(0, 0)]
}

test "a pin outranks the join if it crosses it, but not if it shares a layer with it" {
  var survey = joining_first_rock(
    a_to_b(
      [soft_clay(4_00), weathered(6_00), graywacke(10_00)],
      [soft_clay(28_00), graywacke(34_00)],
    )
  )
  survey.pin(link(1, 0))
  expect connections(survey) == [link(0, 0), link(1, 0), link(1, 1)]
  survey.pin(link(2, 0))
  expect join(survey) == :refused(:crosses(link(2, 0)))
  expect connections(survey) == [link(0, 0), link(1, 0), link(2, 0)]
  survey.cut(link(1, 1))
  expect join(survey) == :refused(:cut)
}

test "the setting changes nothing if it joins nothing, or only what was joined" (sketch: Sketch) {
  unticked = Sketch { ..sketch, always_join: none }.survey()
  ticked = joining_first_rock(unticked)
  if join(ticked) is :made(joined) and not connections(unticked).has(joined) { return }
  expect connections(ticked) == connections(unticked)
}

// This is what the box is for. Where rock is joined to soil, the column's own notes take over.
test "between joined rocks, the depth to rock is between those that were logged" (site: Site) {
  survey = joining_first_rock(site.survey())
  :made(rocks) = join(survey) else return
  is_mixed = connections(survey).any(it => {
    survey.left.log.material(it.left).soil.is_rock()
      != survey.right.log.material(it.right).soil.is_rock()
  })

  (left, right) = (survey.left.log, survey.right.log)
  is_too_thin = connections(survey).count(it => it.left == rocks.left) > left.thickness(rocks.left)
    or connections(survey).count(it => it.right == rocks.right) > right.thickness(rocks.right)
  if is_mixed or is_too_thin { return }
  tops = [left.top(rocks.left), right.top(rocks.right)].sorted()
  section = Section(survey)
  for offset_cm in 0..=survey.distance_cm {
    ground = column.at(survey, section, offset_cm)
    expect ground.depth_to_rock() is some(depth) and tops[0] <= depth <= tops[1]
    expect guesses.tapering_rock(survey, ground) is none
  }
}

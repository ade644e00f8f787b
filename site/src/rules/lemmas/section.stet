// Steps toward the proofs that every bed can be seen.
part of section

// A connected layer has no wedge, so its branches are its links.
proof fn branches_are_links(beds: [Course], links: [Link], bed: Size, side: Side) {
  require bed < beds.size and courses.has_each_once(beds, links)
  require every course in beds { courses.agrees_with(course, links) }
  claim if beds[bed] is :connects(link) {
    slices.branch_count(beds, side, link.at(side))
      == links.count(it => it.at(side) == link.at(side))
  }

  if beds[bed] is :connects(link) {
    prove slices.branch_count(beds, side, link.at(side))
      == courses.connection_count(beds, side, link.at(side))
  }
}

// If both of a link's layers had later branches, those two would cross.
proof fn is_a_last_branch(beds: [Course], links: [Link], bed: Size) {
  require bed < beds.size and beds[bed] is :connects(_)
  require courses.connects_top_down(beds)
  require every course in beds { courses.agrees_with(course, links) }
  claim if beds[bed] is :connects(link) {
    not slices.meets(beds[bed + 1..], :left, link.left)
      or not slices.meets(beds[bed + 1..], :right, link.right)
  }
}

proof fn shows_beside_its_hole(section: Section, bed: Size) {
  require bed < section.at_left.size and section.at_left[bed].course is :connects(_)

  spec end = section.distance_cm
  claim if section.at_left[bed].thickness() > 0 {
    section.slices_at(1)[bed].thickness() > 0 or section.slices_at(2)[bed].thickness() > 0
  }

  claim if section.at_right[bed].thickness() > 0 {
    section.slices_at(end - 1)[bed].thickness() > 0
      or section.slices_at(end - 2)[bed].thickness() > 0
  }

  if section.at_left[bed].thickness() > 0 {
    between.shows_nearby(section.at_left[bed], section.near_left[bed], section.margin_cm)
  }

  if section.at_right[bed].thickness() > 0 {
    between.shows_nearby(section.at_right[bed], section.near_right[bed], section.margin_cm)
  }
}

// A layer that's in just one bed gives it all of its thickness.
proof fn a_wedge_fills_its_layer(in_hole: [Slice], log: Log, side: Side, bed: Size, layer: Size) {
  require shows_log(in_hole, log, side) and bed < in_hole.size
  require every i, slice in in_hole { (slice.course.layer_at(side) == layer) == (i == bed) }
  claim in_hole[bed].top_cm == log.top(layer) and in_hole[bed].base_cm == log.base(layer)
}

// Steps toward the proof that rock which is shallower than either hole's has a note.
part of guesses

spec fn begins_rock(survey: Survey, bed: Slice, side: Side, depth_cm: Int) -> Bool {
  bed.top_cm == depth_cm and bed.thickness() > 0 and material_by(survey, bed, side).soil.is_rock()
}

// The bed is connected, and both holes call it rock.
spec fn begins_agreed_rock(survey: Survey, bed: Slice, depth_cm: Int) -> Bool {
  bed.course is :connects(_)
    and begins_rock(survey, bed, :left, depth_cm)
    and begins_rock(survey, bed, :right, depth_cm)
}

// Only one bed with any thickness begins at a depth, so both holes are describing the same one.
proof fn both_holes_call_it_rock(
  survey: Survey,
  rows: [Row],
  beds: [Slice],
  near: Side,
  rock: Row,
) {
  require slices.is_stacked(beds) and column.shows_beds(rows, beds, near)
  require rows.has(rock) and column.is_as_logged(rock, survey)
  require rock.material.soil.is_rock() and not rock.is_tapering
  require rock_by(survey, beds, near.other()) == rock.top_cm
  claim beds.any(bed => begins_agreed_rock(survey, bed, rock.top_cm))

  slices.stack_descends(beds)
  prove beds.any(bed => begins_rock(survey, bed, near, rock.top_cm) and bed.course is :connects(_))
  prove beds.any(bed => begins_rock(survey, bed, near.other(), rock.top_cm))
}

// A connected bed's top is between its tops in the two holes.
proof fn agreed_rock_never_rises(survey: Survey, offset_cm: Int, depth_cm: Int) {
  require 0 <= offset_cm <= survey.distance_cm
  claim if Section.new(survey) returns section {
    if section.slices_at(offset_cm).any(bed => begins_agreed_rock(survey, bed, depth_cm)) {
      meets_rock_by(survey.left.log, depth_cm) or meets_rock_by(survey.right.log, depth_cm)
    }
  }
}

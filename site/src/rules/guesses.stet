// What a column shows that two holes can't settle, for the notes that say so.
import ./borehole { Log, Speed }
import ./column { Column, Row }
import ./decisions { Link, Side }
import ./section { Section }
import ./slices { Slice }
import ./soil { Material }
import ./survey { Survey }
import ./vs30

part lemmas/guesses

pub data LoggedTop { side: Side, top_cm: Int }

// What a figure would be by the descriptions of the hole on `side`.
pub data OtherFigure<T> { side: Side, figure: T }

// Where the column's first rock was logged, if it's a layer that tapers.
pub fn tapering_rock(survey: Survey, ground: Column) -> LoggedTop? {
  claim if is_at_hole(survey, ground) or ground.depth_to_rock() is none { result is none }
  claim every index, row in ground.rows {
    if 0 < ground.offset_cm < survey.distance_cm and is_first_rock(ground.rows, index) {
      side = row.source.side
      top_cm = survey.hole(side).log.top(row.source.layer)
      if row.is_tapering { result == LoggedTop { side, top_cm } } else { result is none }
    }
  }

  rock = try ground.rows.first_where(row => row.material.soil.is_rock())
  if is_at_hole(survey, ground) or not rock.is_tapering { return none }
  side = rock.source.side
  LoggedTop { side, top_cm: survey.hole(side).log.top(rock.source.layer) }
}

// How thick a row's layer was logged, if the row is over twice as thick as that layer, and as each
// layer that's connected to it.
pub fn swollen_from(survey: Survey, section: Section, row: Row) -> Int? {
  spec own = row.source
  spec own_cm = survey.hole(own.side).log.thickness(own.layer)
  claim result is none or result == own_cm
  claim (result is not none)
    == (row.base_cm - row.top_cm > 2 * own_cm and every link: Link {
      if section.has(:connects(link)) and link.at(own.side) == own.layer {
        row.base_cm - row.top_cm
          > 2 * max(survey.left.log.thickness(link.left), survey.right.log.thickness(link.right))
      }
    })

  (side, layer) = (row.source.side, row.source.layer)
  logged_cm = survey.hole(side).log.thickness(layer)
  if row.thickness() <= 2 * logged_cm { return none }
  far_log = survey.hole(side.other()).log
  is_explained = section.courses().any(course => {
    course is :connects(link)
      and link.at(side) == layer
      and row.thickness() <= 2 * far_log.thickness(link.at(side.other()))
  })

  if is_explained { none } else { logged_cm }
}

// The depth to first rock by the farther hole's descriptions, if that differs.
pub fn other_rock(survey: Survey, section: Section, ground: Column) -> OtherFigure<Int?>? {
  spec far = column.nearer_hole(section, ground.offset_cm).other()
  spec depth_cm = rock_by(survey, section.slices_at(ground.offset_cm), far)
  claim (result is none)
    == (ground.offset_cm == 0
      or ground.offset_cm == survey.distance_cm
      or depth_cm == ground.depth_to_rock())
  claim if result is some(other) { other.side == far and other.figure == depth_cm }

  by_farther_hole(survey, section, ground, it => it.depth_to_rock())
}

// The thickness of soft soil by the farther hole's descriptions, if that differs.
pub fn other_soft_soil(survey: Survey, section: Section, ground: Column) -> OtherFigure<Int>? {
  spec far = column.nearer_hole(section, ground.offset_cm).other()
  spec soft_cm = soft_soil_by(survey, section.slices_at(ground.offset_cm), far)
  claim (result is none)
    == (ground.offset_cm == 0
      or ground.offset_cm == survey.distance_cm
      or soft_cm == ground.soft_thickness())
  claim if result is some(other) { other.side == far and other.figure == soft_cm }

  by_farther_hole(survey, section, ground, it => it.soft_thickness())
}

// Vs30 by the farther hole's descriptions, if that differs. They change no speed, but they can
// change whether the column ends in rock.
pub fn other_vs30(survey: Survey, section: Section, ground: Column) -> OtherFigure<Speed?>? {
  claim if ground.offset_cm == 0 or ground.offset_cm == survey.distance_cm { result is none }

  by_farther_hole(survey, section, ground, it => vs30.of(it).speed())
}

// Works a figure out again by the farther hole's descriptions, and returns it if it differs.
fn by_farther_hole<T: Equal + Owned>(
  survey: Survey,
  section: Section,
  ground: Column,
  figure_of: fn(Column) -> T,
) -> OtherFigure<T>? {
  if is_at_hole(survey, ground) { return none }
  side = column.describing_hole(section, ground.offset_cm).other()
  figure = figure_of(described_by(side, survey, section.slices_at(ground.offset_cm), ground))
  if figure == figure_of(ground) { none } else { OtherFigure { side, figure } }
}

fn is_at_hole(survey: Survey, ground: Column) -> Bool {
  ground.offset_cm == 0 or ground.offset_cm == survey.distance_cm
}

// This starts from the beds, since one row of `ground` may hold several branches of a split.
fn described_by(side: Side, survey: Survey, beds: [Slice], ground: Column) -> Column {
  claim result.depth_to_rock() == rock_by(survey, beds, side)
  claim result.soft_thickness() == soft_soil_by(survey, beds, side)

  var other = Column { ..ground, rows: [] }
  for index, bed in beds {
    invariant other.depth_to_rock() == rock_by(survey, beds[..index], side)
    invariant other.soft_thickness() == soft_soil_by(survey, beds[..index], side)

    if bed.thickness() != 0 { other.rows.push(Row.of(bed, side, survey)) }
  }

  other
}

spec fn is_first_rock(rows: [Row], index: Size) -> Bool {
  rows[index].material.soil.is_rock()
    and every above in 0..index { not rows[above].material.soil.is_rock() }
}

spec fn material_by(survey: Survey, bed: Slice, side: Side) -> Material {
  match bed.course {
    :connects(link) => survey.hole(side).log.material(link.at(side))
    :tapers(from, layer) => survey.hole(from).log.material(layer)
  }
}

spec fn rock_by(survey: Survey, beds: [Slice], side: Side) -> Int? {
  first = try beds.first_where(
    bed => bed.thickness() != 0 and material_by(survey, bed, side).soil.is_rock()
  )
  Int(first.top_cm)
}

spec fn soft_soil_by(survey: Survey, beds: [Slice], side: Side) -> Int {
  beds.sum(bed => {
    material = material_by(survey, bed, side)
    if material.firmness is :very_soft | :soft and not material.soil.is_rock() {
      bed.thickness()
    } else {
      0
    }
  })
}

// A hole's own log is never called a guess.
pub proof fn no_row_is_swollen_at_a_hole(survey: Survey, side: Side) {
  spec offset_cm = if side == :left { 0 } else { survey.distance_cm }
  claim if Section.new(survey) returns section {
    if column.at(survey, section, offset_cm) returns ground {
      every row in ground.rows { swollen_from(survey, section, row) is none }
    }
  }

  column.a_hole_shows_its_log(survey, side)
}

// Nobody is given a bare depth to rock that's shallower than either hole found any.
pub proof fn shallow_rock_has_a_note(survey: Survey, offset_cm: Int) {
  require 0 < offset_cm < survey.distance_cm
  claim if Section.new(survey) returns section {
    if column.at(survey, section, offset_cm) returns ground {
      if other_rock(survey, section, ground) returns none {
        if tapering_rock(survey, ground) is none and ground.depth_to_rock() is some(depth_cm) {
          meets_rock_by(survey.left.log, depth_cm) or meets_rock_by(survey.right.log, depth_cm)
        }
      }
    }
  }

  if Section.new(survey) returns section {
    if column.at(survey, section, offset_cm) returns ground {
      if other_rock(survey, section, ground) returns none {
        if tapering_rock(survey, ground) is none
            and ground.rows.first_where(row => row.material.soil.is_rock()) is some(rock) {
          near = column.nearer_hole(section, offset_cm)
          both_holes_call_it_rock(survey, ground.rows, section.slices_at(offset_cm), near, rock)
          agreed_rock_never_rises(survey, offset_cm, rock.top_cm)
        }
      }
    }
  }
}

spec fn meets_rock_by(log: Log, depth_cm: Int) -> Bool {
  any layer in 0..log.size() {
    log.material(layer).soil.is_rock() and log.top(layer) <= depth_cm
  }
}

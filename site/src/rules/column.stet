// The log that a borehole would be expected to have, if it were drilled between the two.
import fields
import ./borehole { Log, Speed }
import ./courses { Course }
import ./decisions { Side }
import ./rock_order
import ./section { Section }
import ./slices { Slice, depth_of, shows_log }
import ./soil { Material }
import ./speeds { Bed }
import ./suggest
import ./survey { Survey }

part lemmas/column

// The logged layer that a part of the column takes its description from.
pub data Source { side: Side, layer: Size }

pub data Row { top_cm: Int, base_cm: Int, material: Material, source: Source, is_tapering: Bool }

pub Row is fields.Fields

// The beds are those that have any thickness here. A row holds several where they're branches of
// one layer, and each of those has its own speed.
pub data Column { offset_cm: Int, surface_cm: Int, rows: List<Row>, beds: List<Bed> }

pub fn at(survey: Survey, section: Section, offset_cm: Int) -> Column {
  require section.fits(survey) and 0 <= offset_cm <= section.distance_cm
  spec is_in_order = rock_order.lies_lowest(survey, section.courses())
    and every course in section.courses() {
      if course is :connects(link) { rock_order.joins_like_ground(survey, link) }
    }

  claim never panics
  claim if is_in_order { has_rock_last(result.rows) }
  claim result.offset_cm == offset_cm and result.surface_cm == section.surface_at(offset_cm)
  claim is_unbroken(result.rows)
  claim shows_beds(result.rows, section.slices_at(offset_cm), nearer_hole(section, offset_cm))
  claim every row in result.rows { is_as_logged(row, survey) }
  claim speeds.reach_to(result.beds, result.depth())
  claim speeds.lack_none_of(result.beds, section.slices_at(offset_cm))
  claim speeds.come_from(
    result.beds,
    survey,
    section.slices_at(offset_cm),
    offset_cm,
    section.distance_cm,
  )

  nearer = describing_hole(section, offset_cm)
  var rows = List<Row>()
  slices = section.slices_at(offset_cm)
  for bed, slice in slices {
    invariant is_unbroken(rows) and shows_beds(rows, slices[..bed], nearer)
    invariant every row in rows { is_as_logged(row, survey) }
    invariant if is_in_order { has_rock_last(rows) }
    invariant if is_in_order and rows.any(row => row.material.soil.is_rock()) {
      bed > 0 and rock_order.is_rock(survey, section.courses()[bed - 1])
    }

    if slice.thickness() == 0 { continue }
    source = source_of(slice.course, nearer)

    // The branches of a split are one layer again where nothing comes between them.
    if rows.last()?.source == source {
      rows[rows.size - 1].base_cm = slice.base_cm
    } else {
      rows.push(Row.of(slice, nearer, survey))
    }
  }

  beds = speeds.beds_of(survey, slices, offset_cm, section.distance_cm)
  Column { offset_cm, surface_cm: section.surface_at(offset_cm), rows, beds }
}

// A column goes by the nearer hole's descriptions, and at the midpoint by the left one's.
pub fn describing_hole(section: Section, offset_cm: Int) -> Side {
  if 2 * offset_cm <= section.distance_cm { :left } else { :right }
}

// The row for one bed, as the hole on `side` described it if the bed gets that far.
pub fn Row.of(slice: Slice, side: Side, survey: Survey) -> Row {
  source = source_of(slice.course, side)
  Row {
    top_cm: slice.top_cm,
    base_cm: slice.base_cm,
    material: source.material(survey),
    source,
    is_tapering: slice.course is :tapers(_, _),
  }
}

// A connected bed is described as it was in the nearer hole, and a wedge as it was in its own.
pub fn source_of(course: Course, nearer: Side) -> Source {
  claim course.layer_at(result.side) == result.layer
  claim (result.side == nearer) == (course.layer_at(nearer) is not none)

  match course {
    :connects(link) => Source { side: nearer, layer: link.at(nearer) }
    :tapers(side, layer) => Source { side, layer }
  }
}

pub fn Source.material(self, survey: Survey) -> Material { survey.hole(@side).log.material(@layer) }

pub fn Row.thickness(self) -> Int { @base_cm - @top_cm }

pub fn Column.depth(self) -> Int { @rows.last()?.base_cm else 0 }

pub fn Column.speed_of(self, row: Row) -> Speed? {
  spec branches = @beds.filter(bed => row.top_cm <= bed.top_cm < row.base_cm)
  claim (result is none) == (branches.is_empty() or branches.any(bed => bed.speed is none))
  claim if result is some(speed) {
    speeds.is_average(speed, branches) and speeds.is_within(speed, branches)
  }

  speeds.average(@beds.filter(bed => row.top_cm <= bed.top_cm < row.base_cm))
}

pub fn Column.depth_to_rock(self) -> Int? {
  claim (result is none) == not @rows.any(row => row.material.soil.is_rock())
  claim if result is some(depth) and is_unbroken(@rows) {
    (any row in @rows { row.material.soil.is_rock() and row.top_cm == depth })
      and every row in @rows {
        if row.material.soil.is_rock() { depth <= row.top_cm }
      }
  }

  @rows.first_where(row => row.material.soil.is_rock())?.top_cm
}

// The total thickness of soil that's soft or loose, or very much so.
pub fn Column.soft_thickness(self) -> Int {
  @rows
    .filter(row => row.material.firmness is :very_soft | :soft and not row.material.soil.is_rock())
    .sum(row => row.thickness())
}

pub spec fn nearer_hole(section: Section, offset_cm: Int) -> Side {
  if section.distance_cm - offset_cm < offset_cm { :right } else { :left }
}

// The rows begin at the ground, and none is empty. Each begins where the one above ends, and comes
// from another layer.
spec fn is_unbroken(rows: [Row]) -> Bool {
  every i in 0..rows.size {
    rows[i].top_cm < rows[i].base_cm
      and rows[i].top_cm == (if i == 0 { 0 } else { rows[i - 1].base_cm })
      and if i > 0 { rows[i].source != rows[i - 1].source }
  }
}

// The rows go as deep as the beds, every bed with any thickness is in a row, and every row begins
// and ends with such a bed. A row is marked as tapering just when its first bed does.
pub spec fn shows_beds(rows: [Row], slices: [Slice], nearer: Side) -> Bool {
  (rows.last()?.base_cm else 0) == depth_of(slices)
    and (every slice in slices {
      if slice.thickness() > 0 {
        any row in rows { holds(row, slice, nearer) }
      }
    })
    and every row in rows {
      (any slice in slices { holds(row, slice, nearer) and begins(row, slice) })
        and any slice in slices { holds(row, slice, nearer) and slice.base_cm == row.base_cm }
    }
}

spec fn holds(row: Row, slice: Slice, nearer: Side) -> Bool {
  row.top_cm <= slice.top_cm < slice.base_cm <= row.base_cm
    and row.source == source_of(slice.course, nearer)
}

spec fn begins(row: Row, slice: Slice) -> Bool {
  slice.top_cm == row.top_cm and row.is_tapering == (slice.course is :tapers(_, _))
}

pub spec fn is_as_logged(row: Row, survey: Survey) -> Bool {
  log = if row.source.side == :left { survey.left.log } else { survey.right.log }
  log.layers.get(row.source.layer)?.material == row.material
}

// No row of soil comes after a row of rock.
spec fn has_rock_last(rows: [Row]) -> Bool {
  every lower in 0..rows.size {
    every upper in 0..lower {
      if rows[upper].material.soil.is_rock() { rows[lower].material.soil.is_rock() }
    }
  }
}

// Nobody is shown soil under rock, unless a log has it or a connection joins rock to soil.
pub proof fn soil_rests_on_rock(survey: Survey, offset_cm: Int) {
  require 0 <= offset_cm <= survey.distance_cm
  require rock_order.is_expected_lowest(survey, suggest.connections(survey))
  claim if Section.new(survey) returns section {
    if at(survey, section, offset_cm) returns column { has_rock_last(column.rows) }
  }

  // These are the two conditions under which `at` puts the rock last.
  if Section.new(survey) returns section {
    prove rock_order.lies_lowest(survey, section.courses())
    prove every course in section.courses() {
      if course is :connects(link) { rock_order.joins_like_ground(survey, link) }
    }
  }
}

// The ground is within half a centimeter of the straight line between the heights that were
// entered.
pub proof fn ground_runs_straight(survey: Survey, offset_cm: Int) {
  require 0 <= offset_cm <= survey.distance_cm

  spec rise = survey.right.surface_cm - survey.left.surface_cm
  claim if Section.new(survey) returns section {
    if at(survey, section, offset_cm) returns column {
      2
          * (
            (column.surface_cm - survey.left.surface_cm) * survey.distance_cm - rise * offset_cm
          ).abs()
        <= survey.distance_cm
    }
  }
}

// Row for row, the column at a borehole is what was entered for that hole.
pub proof fn a_hole_shows_its_log(survey: Survey, side: Side) {
  spec hole = if side == :left { survey.left } else { survey.right }
  claim if Section.new(survey) returns section {
    if at(survey, section, if side == :left { 0 } else { survey.distance_cm }) returns column {
      column.surface_cm == hole.surface_cm and is_log(column.rows, hole.log, side)
    }
  }

  offset_cm = if side == :left { 0 } else { survey.distance_cm }
  if Section.new(survey) returns section {
    if at(survey, section, offset_cm) returns column {
      rows_are_the_log(column.rows, section.slices_at(offset_cm), survey, side)
    }
  }
}

// At a borehole, each layer's row has the very speed that was entered for it.
pub proof fn a_hole_shows_its_speeds(survey: Survey, side: Side, layer: Size) {
  spec log = if side == :left { survey.left.log } else { survey.right.log }

  require layer < log.layers.size and log.layers[layer].speed is not none

  claim if Section.new(survey) returns section {
    if at(survey, section, if side == :left { 0 } else { survey.distance_cm }) returns column {
      if column.speed_of(column.rows[layer]) returns shown { shown == log.layers[layer].speed }
    }
  }

  a_hole_shows_its_log(survey, side)
  offset_cm = if side == :left { 0 } else { survey.distance_cm }
  if Section.new(survey) returns section {
    if at(survey, section, offset_cm) returns column {
      row = column.rows[layer]
      prove row.top_cm == log.top(layer) and row.base_cm == log.base(layer)
      prove every slice in section.slices_at(offset_cm) {
        if slice.thickness() > 0 and row.top_cm <= slice.top_cm < row.base_cm {
          slice.course.layer_at(side) == layer
            and speeds.of_bed(survey, slice.course, offset_cm, section.distance_cm)
              == log.speed(layer)
        }
      }

      prove every bed in column.beds {
        if row.top_cm <= bed.top_cm < row.base_cm { bed.speed == log.speed(layer) }
      }

      prove column.beds.any(bed => bed.top_cm == row.top_cm)
    }
  }
}

spec fn is_log(rows: [Row], log: Log, side: Side) -> Bool {
  rows.size == log.layers.size and every i in 0..rows.size {
    rows[i].source == Source { side, layer: i }
      and rows[i].base_cm == log.layers[i].base_cm
      and rows[i].material == log.layers[i].material
  }
}

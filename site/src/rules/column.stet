// The log that a borehole would be expected to have, if it were drilled between the two.
import fields
import ./bedrock
import ./courses { Course }
import ./decisions { Side }
import ./section { Section }
import ./soil { Material }
import ./suggest
import ./survey { Survey }

// The logged layer that a part of the column takes its description from.
pub data Source { side: Side, layer: Size }

pub data Row { top_cm: Int, base_cm: Int, material: Material, source: Source, is_tapering: Bool }

pub Row is fields.Fields

pub data Column { offset_cm: Int, surface_cm: Int, rows: List<Row> }

pub fn at(survey: Survey, section: Section, offset_cm: Int) -> Column {
  spec is_in_order = bedrock.lies_lowest(survey, section.courses())
    and every course in section.courses() {
      if course is :connects(link) { bedrock.joins_like_ground(survey, link) }
    }

  claim if is_in_order { has_rock_last(result.rows) }

  nearer = if 2 * offset_cm <= section.distance_cm { Side.left } else { :right }
  var rows = List<Row>()
  for bed, slice in section.slices_at(offset_cm) {
    invariant if is_in_order { has_rock_last(rows) }
    invariant if is_in_order and rows.any(row => row.material.soil.is_rock()) {
      bed > 0 and bedrock.is_rock(survey, section.courses()[bed - 1])
    }

    if slice.thickness() == 0 { continue }
    source = source_of(slice.course, nearer)

    // The branches of a split are one layer again where nothing comes between them.
    if rows.last()?.source == source {
      rows[rows.size - 1].base_cm = slice.base_cm
    } else {
      rows.push(Row {
        top_cm: slice.top_cm,
        base_cm: slice.base_cm,
        material: source.material(survey),
        source,
        is_tapering: slice.course is :tapers(_, _),
      })
    }
  }

  Column { offset_cm, surface_cm: section.surface_at(offset_cm), rows }
}

// A connected bed is described as it was in the nearer hole, and a wedge as it was in its own.
pub fn source_of(course: Course, nearer: Side) -> Source {
  match course {
    :connects(link) => Source { side: nearer, layer: link.at(nearer) }
    :tapers(side, layer) => Source { side, layer }
  }
}

pub fn Source.material(self, survey: Survey) -> Material { survey.hole(@side).log.material(@layer) }

pub fn Row.thickness(self) -> Int { @base_cm - @top_cm }

pub fn Column.depth(self) -> Int { @rows.last()?.base_cm else 0 }

pub fn Column.depth_to_rock(self) -> Int? {
  @rows.first_where(row => row.material.soil.is_rock())?.top_cm
}

// The total thickness of soil that's soft or loose, or very much so.
pub fn Column.soft_thickness(self) -> Int {
  @rows
    .filter(row => row.material.firmness is :very_soft | :soft and not row.material.soil.is_rock())
    .sum(row => row.thickness())
}

// No row of soil comes after a row of rock.
spec fn has_rock_last(rows: [Row]) -> Bool {
  every lower in 0..rows.size {
    every upper in 0..lower {
      if rows[upper].material.soil.is_rock() { rows[lower].material.soil.is_rock() }
    }
  }
}

// Nobody is shown soil under rock, unless a log has it or a connection joins rock to soil.
pub proof fn soil_rests_on_rock(survey: Survey, offset_cm: Int) {
  require 0 <= offset_cm <= survey.distance_cm
  require bedrock.is_expected_lowest(survey, suggest.connections(survey))
  claim if Section.new(survey) returns section {
    if at(survey, section, offset_cm) returns column { has_rock_last(column.rows) }
  }
}

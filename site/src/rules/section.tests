import ./helpers { Site, Sketch, hole, layer, link, survey_of }
import ./survey { Reach }

fn bases_at(section: Section, offset_cm: Int) -> List<Int> {
  section.slices_at(offset_cm).map(slice => slice.base_cm)
}

test "connected beds and the ground run straight from hole to hole" {
  left = hole([layer(200, :clay), layer(1000, :sand)], surface_cm: 500)
  right = hole([layer(400, :clay), layer(800, :sand)], surface_cm: -100)
  section = Section(Survey(left, right, 60_00))
  expect bases_at(section, 15_00) == [250, 950] and section.surface_at(15_00) == 350
  expect bases_at(section, 30_00) == [300, 900]
  expect bases_at(section, 54_00) == [380, 820] and section.surface_at(54_00) == -40
}

test "a lens tapers to nothing, without moving the beds further down" {
  section = Section(
    survey_of(
      [layer(200, :clay), layer(400, :sand), layer(600, :clay), layer(900, :gravel)],
      [layer(600, :clay), layer(900, :gravel)],
    )
  )

  expect section.tip(:left) == 42_00
  expect bases_at(section, 18_00) == [230, 370, 600, 900]
  expect bases_at(section, 30_00) == [265, 335, 600, 900]
  expect bases_at(section, 42_00) == [300, 300, 600, 900]
}

test "a wedge gives its place to the bed that has it in the other hole" {
  section = Section(
    survey_of(
      [layer(20, :peat), layer(1020, :sand), layer(2000, :clay)],
      [layer(20, :peat), layer(2000, :clay)],
    )
  )

  expect bases_at(section, section.tip(:left)) == [20, 20, 2000]
}

test "holes with nothing in common meet in two wedges" {
  section = Section(survey_of([layer(400, :clay)], [layer(400, :gravel)]))
  expect section.courses() == [:tapers(:left, 0), :tapers(:right, 0)]
  expect [18_00, 30_00, 42_00].map(offset => bases_at(section, offset))
    == [[400, 400], [200, 400], [0, 400]]
}

test "the deepest holes, the furthest apart, are still exact" {
  left = hole([layer(1, :clay), layer(2_000_00, :sand)], surface_cm: 9_000_00)
  right = hole([layer(2_000_00, :sand)], surface_cm: -9_000_00)
  section = Section(Survey(left, right, 20_000_00))
  expect bases_at(section, 0) == [1, 2_000_00] and section.surface_at(10_000_00) == 0
}

test "a column is never deeper than the deeper hole" (sketch: Sketch, step: u8) {
  survey = sketch.survey()
  bases = bases_at(Section(survey), 60_00 * Int(step) / 255)
  expect bases.all(base => base <= max(survey.left.log.depth(), survey.right.log.depth()))
}

test "rock that's at one depth in both holes doesn't rise where the soil over it changes" {
  rock = layer(3000, :graywacke)
  for right in [[layer(1000, :gravel), rock], [layer(1000, :fill), rock]] {
    section = Section(survey_of([layer(200, :fill), layer(1000, :clay), rock], right))
    for offset_cm in 0..=60_00 by 6_00 {
      expect section.slices_at(offset_cm).last()?.top_cm == 1000
    }
  }
}

test "a boundary stays straight under wedges from both holes" {
  section = Section(
    survey_of(
      [layer(1000, :clay), layer(3000, :graywacke)],
      [layer(500, :gravel), layer(3000, :graywacke)],
    )
  )

  expect bases_at(section, 18_00) == [850, 850, 3000]
  expect bases_at(section, 42_00) == [0, 650, 3000]
}

// The layers of one hole that are below the other's stop, from the top down.
fn below_stop(survey: Survey, side: Side) -> List<Size> {
  (log, links) = (survey.hole(side).log, suggest.connections(survey))
  other = survey.hole(side.other()).log
  is_last_connected = links.any(it => it.at(side.other()) + 1 == other.size())
  if other.layers.last() is some(last) and last.material.soil.is_rock() and not is_last_connected {
    return []
  }

  List.filled_by(log.size(), index => Size(index)).filter(index => {
    log.top(index) >= other.depth() and not links.any(it => it.at(side) >= index)
  })
}

test "a layer below the stop is never shallower than logged, and lies on the base" (site: Site) {
  survey = site.survey()
  section = Section(survey)
  for side in Side.all {
    (log, other) = (survey.hole(side).log, survey.hole(side.other()).log)
    layers = below_stop(survey, side)
    first = layers.first() else continue
    is_exact = suggest.connections(survey)
      .any(it => it.at(side) == first - 1 and it.at(side.other()) == other.size() - 1)
    for offset_cm in 0..=survey.distance_cm {
      var is_under_stop = false
      for slice in section.slices_at(offset_cm).filter(it => it.thickness() > 0) {
        if slice.course is :tapers(from, index) and from == side and layers.has(index) {
          expect slice.top_cm >= log.top(index)
          if is_exact { expect slice.top_cm == log.top(index) }
          is_under_stop = true
        } else {
          expect not is_under_stop
        }
      }
    }
  }
}

// The holes are 60 m apart, and nothing has less than 3 m in which to rise or fall.
test "no boundary has a sudden step" (sketch: Sketch, reach: Reach) {
  var survey = sketch.survey(most_layers: 4)
  survey.settings.reach = reach
  section = Section(survey)
  steepest = max(survey.left.log.depth(), survey.right.log.depth()) / 3_00 + 1
  var last = bases_at(section, 0)
  for offset_cm in 1..=survey.distance_cm {
    bases = bases_at(section, offset_cm)
    for bed, base in bases { expect (base - last[bed]).abs() <= steepest }
    last = bases
  }
}

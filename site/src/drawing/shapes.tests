import ../rules/helpers { Site }
import ./contacts

// A point is written to a tenth of a unit, which at this scale loses nothing even on a steep base.
const centimeter = 10_000.0

fn magnified(distance_cm: Int) -> Frame {
  Frame {
    width: F64(distance_cm) * centimeter,
    height: 120.0 + centimeter,
    axis_x: 0.0,
    left_x: 0.0,
    right_x: F64(distance_cm) * centimeter,
    depth_room: 0.0,
    has_labels: false,
    name_letters: 16,
    distance_cm,
    highest_cm: 0,
    lowest_cm: -1,
  }
}

fn corners(points: Str) -> List<List<F64>> {
  points.words().list().map(it => it.split(',').list().filter_map(number => number.to_float()))
}

// The top and the bottom of a polygon at `x`, or none if it doesn't get there.
fn cut_through(polygon: [List<F64>], x: F64) -> (F64, F64)? {
  var ys = List<F64>()
  for index, from in polygon {
    to = polygon[(index + 1) % polygon.size]
    if from[0] != to[0] and min(from[0], to[0]) <= x <= max(from[0], to[0]) {
      ys.push(from[1] + (to[1] - from[1]) * (x - from[0]) / (to[0] - from[0]))
    }
  }

  (try ys.min(), try ys.max())
}

// The ground and a depth are each rounded to the centimeter, both at a corner and in the column. So
// the two can be up to 2 cm apart.
test "the drawing and the column agree at every point" (site: Site) {
  survey = site.survey()
  (section, frame) = (Section(survey), magnified(survey.distance_cm))
  outlines = of(survey, section, frame).map(shape => corners(shape.outline()))
  for offset_cm in 0..=survey.distance_cm {
    ground_y = frame.y(section.surface_at(offset_cm))
    for bed, slice in section.slices_at(offset_cm) {
      if cut_through(outlines[bed], frame.x(offset_cm)) is some((top_y, base_y)) {
        expect ((top_y - ground_y) / centimeter - F64(slice.top_cm)).abs() <= 2.0
        expect ((base_y - ground_y) / centimeter - F64(slice.base_cm)).abs() <= 2.0
      } else {
        expect slice.thickness() == 0
      }
    }
  }
}

test "wherever the column changes from one layer to the next, there's a solid line" (site: Site) {
  survey = site.survey()
  (section, frame) = (Section(survey), magnified(survey.distance_cm))
  lines = contacts.of(of(survey, section, frame)).real.split('M').list()[1..].map(corners)
  for offset_cm in 0..=survey.distance_cm {
    ground = column.at(survey, section, offset_cm)
    ys = lines.filter_map(line => cut_through(line, frame.x(offset_cm))?.0)
    for index, row in ground.rows {
      // Rounding can give the column a sliver that isn't drawn.
      if row.thickness() <= 2 or (index > 0 and ground.rows[index - 1].thickness() <= 2) {
        continue
      }

      top_y = frame.y(ground.surface_cm - row.top_cm)
      expect ys.any(y => (y - top_y).abs() <= 2.0 * centimeter)
    }
  }
}

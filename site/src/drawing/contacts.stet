// The lines between the beds.
import ../rules/courses { Course }
import ./shapes { Shape }

// Each is an SVG path. A line is dashed where the ground doesn't change across it: between two
// branches of one bed, and along the bottom, where the drilling merely stopped.
pub data Lines { real: Text = "", dashed: Text = "" }

pub fn of(shapes: [Shape]) -> Lines {
  var lines = Lines {}
  for index, shape in shapes {
    for rib in 1..shape.ribs.size {
      if not is_present(shape, rib) { continue }
      (from, to) = (shape.ribs[rib - 1], shape.ribs[rib])
      if not shapes[..index].any(above => is_present(above, rib)) {
        lines.real.add("M{from.top().text()} {to.top().text()}")
      }

      below: read Shape? = shapes[index + 1..].first_where(other => is_present(other, rib))
      is_real = below is some(next) and not are_branches(shape.course, next.course)

      // A contact goes no further than the bed under it.
      var start = from.base(), end = to.base()
      if below is some(next) and next.top_corner is some(corner) and from.x < corner.x < to.x {
        if next.ribs[rib].height() > 0.0 { start = corner } else { end = corner }
      }

      edit path = if is_real { lines.real } else { lines.dashed }
      path.add("M{start.text()} {end.text()}")
    }
  }

  lines
}

// Whether a bed has any thickness between a rib and the one before it.
fn is_present(shape: Shape, rib: Size) -> Bool {
  shape.ribs[rib - 1].height() > 0.0 or shape.ribs[rib].height() > 0.0
}

fn are_branches(a: Course, b: Course) -> Bool {
  a is :connects(upper)
    and b is :connects(lower)
    and (upper.left == lower.left or upper.right == lower.right)
}

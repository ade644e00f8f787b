// The lines between the beds.
import ../rules/column { source_of }
import ../rules/decisions { Side }
import ./shapes { Place, Shape }

// Each is an SVG path. A line is dotted where the ground doesn't change across it: between two
// branches that are one layer in the nearer hole, and along the bottom, where the drilling merely
// stopped.
pub data Lines { real: Text = "", dotted: Text = "" }

pub fn of(shapes: [Shape]) -> Lines {
  var lines = Lines {}
  for index, shape in shapes {
    for rib in 1..shape.ribs.size {
      if not is_present(shape, rib) { continue }
      (from, to) = (shape.ribs[rib - 1], shape.ribs[rib])
      if not shapes[..index].any(above => is_present(above, rib)) {
        lines.real.add("M{from.top().text()} {to.top().text()}")
      }

      below: read Shape? = shapes[index + 1..].first_where(other => is_present(other, rib))
      nearer = if rib <= Int(Place.middle) { Side.left } else { :right }
      is_real =
        below is some(next) and source_of(shape.course, nearer) != source_of(next.course, nearer)

      // A contact goes no further than the bed under it.
      var start = from.base(), end = to.base()
      if below is some(next) and next.top_corner is some(corner) and from.x < corner.x < to.x {
        if next.ribs[rib].height() > 0.0 { start = corner } else { end = corner }
      }

      edit path = if is_real { lines.real } else { lines.dotted }
      path.add("M{start.text()} {end.text()}")
    }
  }

  lines
}

// Whether a bed has any thickness between a rib and the one before it.
fn is_present(shape: Shape, rib: Size) -> Bool {
  shape.ribs[rib - 1].height() > 0.0 or shape.ribs[rib].height() > 0.0
}

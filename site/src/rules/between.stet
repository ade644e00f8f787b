// How the beds lie between the holes, where nobody has drilled.
import ./borehole { Height }
import ./decisions { Side }
import ./slices { Below, Slice, is_stacked, stack_descends }
import ./survey { max_distance }

pub type Span = Int where 1 <= it <= max_distance

pub spec fn has_same_courses(a: [Slice], b: [Slice]) -> Bool {
  a.size == b.size and every i in 0..a.size { a[i].course == b[i].course }
}

// The value that's `part / whole` of the way from `a` to `b`, to the nearest centimeter.
pub fn mix(a: Height, b: Height, part: Int, whole: Span) -> Int {
  require 0 <= part <= whole
  claim min(a, b) <= result <= max(a, b)
  claim if part == 0 { result == a }
  claim if part == whole { result == b }

  (a * (whole - part) + b * part + whole / 2).floor_div(whole)
}

// A boundary that's above another at both ends is above it all the way.
proof fn mix_keeps_order(a: Slice, b: Slice, part: Int, whole: Span) {
  require 0 <= part <= whole
  require a.top_cm <= a.base_cm and b.top_cm <= b.base_cm
  claim mix(a.top_cm, b.top_cm, part, whole) <= mix(a.base_cm, b.base_cm, part, whole)

  prove a.top_cm * (whole - part) <= a.base_cm * (whole - part)
  prove b.top_cm * part <= b.base_cm * part
}

// The slices that lie `part / whole` of the way from `a` to `b`, if every boundary is straight.
pub fn blend(a: [Slice], b: [Slice], part: Int, whole: Span) -> List<Slice> {
  proved require is_stacked(a) and is_stacked(b) and has_same_courses(a, b)
  require 0 <= part <= whole
  claim is_stacked(result) and has_same_courses(result, a)
  claim if part == 0 { result == a }
  claim if part == whole { result == b }
  claim every i in 0..a.size {
    if a[i].thickness() == 0 and b[i].thickness() == 0 { result[i].thickness() == 0 }
  }

  prove every i in 0..a.size {
    mix(a[i].top_cm, b[i].top_cm, part, whole) <= mix(a[i].base_cm, b[i].base_cm, part, whole)
  } by {
    mix_keeps_order(a[i], b[i], part, whole)
  }

  List.filled_by(a.size, i => Slice {
    course: a[i].course,
    top_cm: mix(a[i].top_cm, b[i].top_cm, part, whole),
    base_cm: mix(a[i].base_cm, b[i].base_cm, part, whole),
  })
}

// Closes up the wedges that come from one hole. The beds just above and below take up the room, so
// no other boundary moves.
pub fn pinch_out(slices: [Slice], from: Side) -> List<Slice> {
  proved require is_stacked(slices)
  claim is_stacked(result) and has_same_courses(result, slices)
  claim every i in 0..slices.size {
    if is_wedge(slices[i], from) {
      result[i].thickness() == 0
    } else {
      result[i].top_cm <= slices[i].top_cm and result[i].base_cm >= slices[i].base_cm
    }
  }

  List.filled_by(slices.size, i => Slice {
    course: slices[i].course,
    top_cm: closed_boundary(slices, i, from),
    base_cm: closed_boundary(slices, i + 1, from),
  })
}

pub fn is_wedge(slice: Slice, from: Side) -> Bool {
  slice.course is :tapers(side, _) and side == from
}

// Where the beds on each side of the boundary above `index` meet, once the wedges have gone. The
// thicker bed takes more of the room, so that a thin marker bed doesn't swell.
fn closed_boundary(slices: [Slice], index: Size, from: Side) -> Below {
  proved require is_stacked(slices) and index <= slices.size
  claim if index < slices.size and not is_wedge(slices[index], from) {
    result <= slices[index].top_cm
  }

  claim if index > 0 and not is_wedge(slices[index - 1], from) {
    result >= slices[index - 1].base_cm
  }

  proof stack_descends(slices)
  upper = slices[..index].last_where(slice => not is_wedge(slice, from)) else return 0
  lower = slices[index..].first_where(slice => not is_wedge(slice, from))
    else return slices[slices.size - 1].base_cm
  both = upper.thickness() + lower.thickness()
  mix(upper.base_cm, lower.top_cm, upper.thickness(), max(both, 1))
}

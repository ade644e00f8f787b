// How the beds lie between the holes, where nobody has drilled.
import ./borehole { Height }
import ./decisions { Side }
import ./slices { Below, Slice, is_stacked, stack_descends }
import ./survey { max_distance }

pub type Span = Int where 1 <= it <= max_distance

pub spec fn has_same_courses(a: [Slice], b: [Slice]) -> Bool {
  a.size == b.size and every i in 0..a.size { a[i].course == b[i].course }
}

// A connected bed's top and base lie between their depths in `a` and in `b`.
pub spec fn stays_between(slices: [Slice], a: [Slice], b: [Slice]) -> Bool {
  every i in 0..slices.size {
    if slices[i].course is :connects(_) {
      min(a[i].top_cm, b[i].top_cm) <= slices[i].top_cm <= max(a[i].top_cm, b[i].top_cm)
        and min(a[i].base_cm, b[i].base_cm) <= slices[i].base_cm <= max(a[i].base_cm, b[i].base_cm)
    }
  }
}

// A connected bed is at least as thick as it is in the thinner of `a` and `b`.
pub spec fn keeps_thickness(slices: [Slice], a: [Slice], b: [Slice]) -> Bool {
  every i in 0..slices.size {
    if slices[i].course is :connects(_) {
      slices[i].thickness() >= min(a[i].thickness(), b[i].thickness())
    }
  }
}

// The wedges from one hole have no thickness in these slices.
pub spec fn lacks_wedges(slices: [Slice], from: Side) -> Bool {
  every i in 0..slices.size {
    if is_wedge(slices[i], from) { slices[i].thickness() == 0 }
  }
}

// The value that's `part / whole` of the way from `a` to `b`, to the nearest centimeter.
pub fn mix(a: Height, b: Height, part: Int, whole: Span) -> Int {
  require 0 <= part <= whole
  claim min(a, b) <= result <= max(a, b)
  claim if part == 0 { result == a }
  claim if part == whole { result == b }
  claim 2 * ((result - a) * whole - (b - a) * part).abs() <= whole

  (a * (whole - part) + b * part + whole / 2).floor_div(whole)
}

// How thick a bed is `part / whole` of the way from `a` to `b`.
pub spec fn mixed_thickness(a: Slice, b: Slice, part: Int, whole: Span) -> Int {
  mix(a.base_cm, b.base_cm, part, whole) - mix(a.top_cm, b.top_cm, part, whole)
}

// Rounding can hide a bed a centimeter from where it has any thickness, or two, but not at both.
pub proof fn shows_nearby(a: Slice, b: Slice, whole: Span) {
  require whole >= 3 and a.thickness() > 0 and b.thickness() >= 0
  claim mixed_thickness(a, b, 1, whole) > 0 or mixed_thickness(a, b, 2, whole) > 0
  claim mixed_thickness(b, a, whole - 1, whole) > 0 or mixed_thickness(b, a, whole - 2, whole) > 0

  prove (a.top_cm + 1) * (whole - 1) <= a.base_cm * (whole - 1)

  if mixed_thickness(a, b, 1, whole) <= 0 {
    top = mix(a.top_cm, b.top_cm, 1, whole)

    // It's hidden only if its top was just barely rounded to the deeper centimeter. Twice that
    // slope then ends a centimeter short, which the base doesn't.
    prove a.top_cm * (whole - 1) + b.top_cm + whole / 2 == top * whole
    prove mix(a.top_cm, b.top_cm, 2, whole) < 2 * top - a.top_cm
    prove mix(a.base_cm, b.base_cm, 2, whole) >= 2 * top - a.top_cm
  }
}

// The slices that lie `part / whole` of the way from `a` to `b`, if every boundary is straight.
pub fn blend(a: [Slice], b: [Slice], part: Int, whole: Span) -> List<Slice> {
  proved require is_stacked(a) and is_stacked(b) and has_same_courses(a, b)
  require 0 <= part <= whole
  claim is_stacked(result) and has_same_courses(result, a)
  claim stays_between(result, a, b) and keeps_thickness(result, a, b)
  claim every i in 0..a.size {
    result[i].thickness() == mixed_thickness(a[i], b[i], part, whole)
  }

  claim if part == 0 { result == a }
  claim if part == whole { result == b }
  claim every i in 0..a.size {
    if a[i].thickness() == 0 and b[i].thickness() == 0 { result[i].thickness() == 0 }
  }

  // A boundary that's some way above another at both ends is that far above it all the way.
  prove every i in 0..a.size {
    mix(a[i].top_cm, b[i].top_cm, part, whole) + min(a[i].thickness(), b[i].thickness())
      <= mix(a[i].base_cm, b[i].base_cm, part, whole)
  }

  List.filled_by(a.size, i => Slice {
    course: a[i].course,
    top_cm: mix(a[i].top_cm, b[i].top_cm, part, whole),
    base_cm: mix(a[i].base_cm, b[i].base_cm, part, whole),
  })
}

// Closes up the wedges that come from one hole, given the slices in the `far` hole, which lacks
// them. The beds just above and below take up the room, so no other boundary moves.
pub fn pinch_out(slices: [Slice], far: [Slice], from: Side) -> List<Slice> {
  proved require is_stacked(slices) and is_stacked(far) and has_same_courses(slices, far)
  proved require lacks_wedges(far, from)
  claim is_stacked(result) and has_same_courses(result, slices)
  claim lacks_wedges(result, from) and stays_between(result, slices, far)
  claim every i in 0..slices.size {
    if not is_wedge(slices[i], from) { result[i].thickness() >= slices[i].thickness() }
  }

  List.filled_by(slices.size, i => Slice {
    course: slices[i].course,
    top_cm: closed_boundary(slices, i, from, far[i].top_cm),
    base_cm: closed_boundary(slices, i + 1, from, far[i].base_cm),
  })
}

pub fn is_wedge(slice: Slice, from: Side) -> Bool {
  slice.course is :tapers(side, _) and side == from
}

// Where the beds on each side of the boundary above `index` meet, once the wedges have gone. A
// wedge from the far hole takes all the room. Otherwise they meet as near as they can to the depth
// at which they meet in the far hole, so that the section has no high or low that neither log
// shows.
fn closed_boundary(slices: [Slice], index: Size, from: Side, far_depth: Below) -> Below {
  proved require is_stacked(slices) and 0 < slices.size and index <= slices.size
  claim if index < slices.size and not is_wedge(slices[index], from) {
    result <= slices[index].top_cm
  }

  claim if index > 0 and not is_wedge(slices[index - 1], from) {
    result >= slices[index - 1].base_cm
  }

  proof stack_descends(slices)
  upper = slices[..index].last_where(slice => not is_wedge(slice, from))
  lower = slices[index..].first_where(slice => not is_wedge(slice, from))
  (top, base) = (upper?.base_cm else 0, lower?.top_cm else slices[slices.size - 1].base_cm)
  match (upper?.course is some(:tapers(_, _)), lower?.course is some(:tapers(_, _))) {
    (true, false) => base
    (false, true) => top
    else => far_depth.clamp(top, base)
  }
}

// How deep each bed lies in one vertical line through the ground.
import ./borehole { Depth, Log, max_depth }
import ./courses { Course, runs_through }
import ./decisions { Side }

pub type Below = Int where 0 <= it <= max_depth

// One bed's depths. Where the bed is absent, its top and its base are the same.
pub data Slice { course: Course, top_cm: Below, base_cm: Below }

pub fn Slice.thickness(self) -> Int { @base_cm - @top_cm }

// How far down the section's base is.
pub fn depth_of(slices: [Slice]) -> Below { slices.last()?.base_cm else 0 }

// The slices begin at the ground, and each begins where the one above ends.
pub spec fn is_stacked(slices: [Slice]) -> Bool {
  every i in 0..slices.size {
    slices[i].top_cm == (if i == 0 { 0 } else { slices[i - 1].base_cm })
      and slices[i].top_cm <= slices[i].base_cm
  }
}

pub proof fn stack_descends(slices: [Slice]) {
  require is_stacked(slices)
  claim every lower in 0..slices.size {
    every upper in 0..lower { slices[upper].base_cm <= slices[lower].top_cm }
  }

  if slices.size > 0 { stack_descends(slices[..slices.size - 1]) }
}

pub spec fn follows(slices: [Slice], courses: [Course]) -> Bool {
  slices.size == courses.size and every i in 0..courses.size { slices[i].course == courses[i] }
}

// How much of the slices belongs to one logged layer.
pub spec fn thickness_of(slices: [Slice], side: Side, layer: Int) -> Int {
  slices.sum(slice => if slice.course.layer_at(side) == layer { slice.thickness() } else { 0 })
}

// A slice lies within the recorded depths of its layer, and takes no room if it has none.
pub spec fn lies_in_layer(slice: Slice, log: Log, side: Side) -> Bool {
  layer = slice.course.layer_at(side) else return slice.thickness() == 0
  layer < log.size() and log.top(layer) <= slice.top_cm and slice.base_cm <= log.base(layer)
}

// Every layer has its recorded depths and thickness, to the centimeter.
pub spec fn shows_log(slices: [Slice], log: Log, side: Side) -> Bool {
  (every slice in slices { lies_in_layer(slice, log, side) })
    and every layer in 0..log.size() { thickness_of(slices, side, layer) == log.thickness(layer) }
}

// How many beds one logged layer is part of.
pub spec fn branch_count(courses: [Course], side: Side, layer: Int) -> Int {
  courses.count(course => course.layer_at(side) == layer)
}

// Every branch of a layer has a centimeter or more, unless the layer has too few to go round. Even
// then its last branch has, and all of them begin above its base.
pub spec fn shows_branches(slices: [Slice], courses: [Course], log: Log, side: Side) -> Bool {
  every i in 0..slices.size {
    if courses[i].layer_at(side) is some(layer) {
      is_last = not meets(courses[i + 1..], side, layer)
      slices[i].top_cm < log.base(layer)
        and if is_last or branch_count(courses, side, layer) <= log.thickness(layer) {
          slices[i].thickness() > 0
        }
    }
  }
}

// Each branch of a layer that splits has a layer in the other hole, which sets its share.
pub spec fn can_split(courses: [Course], side: Side, other_log: Log) -> Bool {
  every lower in 0..courses.size {
    every upper in 0..lower {
      if courses[upper].layer_at(side) is some(layer) and courses[lower].layer_at(side) == layer {
        reaches(courses[upper], side.other(), other_log)
          and reaches(courses[lower], side.other(), other_log)
      }
    }
  }
}

spec fn reaches(course: Course, side: Side, log: Log) -> Bool {
  course.layer_at(side) is some(layer) and layer < log.size()
}

// The slices in a borehole. A layer that splits is shared among its branches in proportion to how
// thick they are in the other hole.
pub fn in_hole(courses: [Course], side: Side, log: Log, other_log: Log) -> List<Slice> {
  proved require runs_through(courses, side, 0, log.size())
  proved require can_split(courses, side, other_log)
  claim never panics
  claim follows(result, courses) and is_stacked(result)
  claim shows_log(result, log, side) and depth_of(result) == log.depth()
  claim shows_branches(result, courses, log, side)

  var slices = List<Slice>(), depth: Below = 0
  for at, course in courses {
    // Each layer has been given exactly the part of it that's above `depth`.
    invariant every slice in slices { lies_in_layer(slice, log, side) }
    invariant every layer in 0..log.size() {
      thickness_of(slices, side, layer) == min(depth, log.base(layer)) - min(depth, log.top(layer))
    }

    // A layer is used up once its last branch has been placed.
    invariant every layer in 0..log.size() {
      if meets(courses[at..], side, layer) {
        depth < log.base(layer)
      } else {
        depth >= log.base(layer)
      }
    }

    // A layer that had a centimeter for each branch still has one for each that's to come.
    invariant shows_branches(slices, courses, log, side)
    invariant every layer in 0..log.size() {
      if branch_count(courses, side, layer) <= log.thickness(layer)
          and meets(courses[at..], side, layer) {
        branch_count(courses[at..], side, layer) <= log.base(layer) - max(depth, log.top(layer))
      }
    }

    top_cm = depth
    if course.layer_at(side) is some(layer) {
      room = log.base(layer) - top_cm
      depth = top_cm + share_of_first(courses[at..], side, room, other_log)
    }

    slices.push(Slice { course, top_cm, base_cm: depth })
  }

  slices
}

pub spec fn meets(courses: [Course], side: Side, layer: Int) -> Bool {
  courses.any(course => course.layer_at(side) == layer)
}

// How much of the `room` that's left in a layer goes to the first of these courses. The last branch
// takes all of it, so no centimeter is lost to rounding. No branch is rounded to nothing while
// there's a centimeter for each.
fn share_of_first(courses: [Course], side: Side, room: Below, other_log: Log) -> Below {
  require not courses.is_empty()
  proved require can_split(courses, side, other_log) and courses[0].layer_at(side) is not none
  claim never panics
  spec later = courses[1..].count(it => it.layer_at(side) == courses[0].layer_at(side))
  claim if later == 0 { result == room } else { result <= max(room - later, 0) }
  claim if room > later { result > 0 }

  later_branches = courses[1..].filter(it => it.layer_at(side) == courses[0].layer_at(side))
  if later_branches.is_empty() { return room }
  if room <= later_branches.size { return 0 }
  weight = far_thickness(courses[0], side, other_log)
  share = room * weight / (weight + later_branches.sum(it => far_thickness(it, side, other_log)))
  share.clamp(1, room - later_branches.size)
}

fn far_thickness(course: Course, side: Side, other_log: Log) -> Depth {
  other_log.thickness(course.layer_at(side.other()) else panic("only a connected bed splits"))
}

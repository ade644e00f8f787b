// Puts the connections, and the layers that have none, in one order from the ground down.
import ./borehole { Log }
import ./decisions { Link, Side }
import ./rock_order { has_rock_lowest }
import ./stop
import ./suggest { is_top_down }
import ./survey { Survey }

// What a bed does between the holes.
pub type Course = connects(Link) | tapers(from: Side, layer: Size)

// The layer that the bed is part of in one hole, or none if it doesn't get that far.
pub fn Course.layer_at(self, side: Side) -> Size? {
  match self {
    :connects(link) => link.at(side)
    :tapers(from, layer) => if from == side { layer } else { none }
  }
}

// The courses meet a hole's layers from `first` up to `end` in order, and miss none of them.
pub spec fn runs_through(courses: [Course], side: Side, first: Int, end: Int) -> Bool {
  (every course in courses {
    if course.layer_at(side) is some(layer) { first <= layer < end }
  })
    and (every layer in first..end { courses.any(course => course.layer_at(side) == layer) })
    and every lower in 0..courses.size {
      every upper in 0..lower {
        if courses[upper].layer_at(side) is some(a) and courses[lower].layer_at(side) is some(b) {
          a <= b
        }
      }
    }
}

// A bed connects only along a link, and tapers only if its layer has no link.
pub spec fn agrees_with(course: Course, links: [Link]) -> Bool {
  match course {
    :connects(link) => links.has(link)
    :tapers(from, layer) => not links.any(link => link.at(from) == layer)
  }
}

// How many of the beds connect one logged layer to the other hole.
pub spec fn connection_count(courses: [Course], side: Side, layer: Int) -> Int {
  courses.count(course => course is :connects(link) and link.at(side) == layer)
}

// No link is made into two beds.
pub spec fn has_each_once(courses: [Course], links: [Link]) -> Bool {
  every side: Side {
    every layer: Size {
      connection_count(courses, side, layer) == links.count(link => link.at(side) == layer)
    }
  }
}

// The connected beds are in order from the ground down, and none is repeated.
pub spec fn connects_top_down(courses: [Course]) -> Bool {
  every lower in 0..courses.size {
    every upper in 0..lower {
      if courses[upper] is :connects(a) and courses[lower] is :connects(b) {
        a.left <= b.left and a.right <= b.right and a != b
      }
    }
  }
}

// Only a connected layer can be in more than one bed.
pub spec fn tapers_once(courses: [Course]) -> Bool {
  every lower in 0..courses.size {
    every upper in 0..lower {
      courses[upper] is :connects(_) or courses[upper] != courses[lower]
    }
  }
}

pub fn in_order(survey: Survey, links: [Link]) -> List<Course> {
  proved require is_top_down(links) and links.all(link => survey.has_layers_of(link))
  claim runs_through(result, :left, 0, survey.left.log.size())
  claim runs_through(result, :right, 0, survey.right.log.size())
  claim every link in links { result.has(:connects(link)) }
  claim every course in result { agrees_with(course, links) }
  claim has_each_once(result, links) and connects_top_down(result)
  claim tapers_once(result)
  claim never panics
  claim if rock_order.is_expected_lowest(survey, links) { rock_order.lies_lowest(survey, result) }

  var courses = List<Course>(), next = Link { left: 0, right: 0 }
  for at, link in links {
    invariant next.left == (if at == 0 { 0 } else { links[at - 1].left + 1 })
    invariant next.right == (if at == 0 { 0 } else { links[at - 1].right + 1 })
    invariant runs_through(courses, :left, 0, next.left)
    invariant runs_through(courses, :right, 0, next.right)
    invariant every course in courses { agrees_with(course, links) }
    invariant if rock_order.is_expected_lowest(survey, links) {
      rock_order.lies_lowest(survey, courses)
    }

    invariant has_each_once(courses, links[..at]) and connects_top_down(courses)
    invariant tapers_once(courses)
    invariant if at > 0 { courses.last() == :connects(links[at - 1]) }

    courses.extend(wedges_between(survey, next, link))
    courses.push(:connects(link))
    next = Link { left: link.left + 1, right: link.right + 1 }
  }

  // The layers below a stop go last, since they're deeper than all that the other hole found.
  below = Link {
    left: stop.first_below(survey, links, :left),
    right: stop.first_below(survey, links, :right),
  }

  end = Link { left: survey.left.log.size(), right: survey.right.log.size() }
  courses.extend(wedges_between(survey, next, below))
  courses.extend(wedges_between(survey, below, end))
  courses
}

// Merges both holes' layers, from `first` up to `end`, as beds that taper out.
fn wedges_between(survey: Survey, first: Link, end: Link) -> List<Course> {
  proved require end.left <= survey.left.log.size() and end.right <= survey.right.log.size()
  claim runs_through(result, :left, first.left, end.left)
  claim runs_through(result, :right, first.right, end.right)
  claim every course in result { course is :tapers(_, _) }
  claim tapers_once(result)
  claim if has_rock_lowest(survey.left.log) and has_rock_lowest(survey.right.log) {
    rock_order.lies_lowest(survey, result)
  }

  var wedges = List<Course>(), left = first.left, right = first.right
  while left < end.left or right < end.right {
    invariant first.left <= left <= max(first.left, end.left)
    invariant first.right <= right <= max(first.right, end.right)
    invariant runs_through(wedges, :left, first.left, left)
    invariant runs_through(wedges, :right, first.right, right)

    // Once a wedge of rock has been placed, neither hole has any soil left.
    invariant if has_rock_lowest(survey.left.log) and has_rock_lowest(survey.right.log) {
      rock_order.lies_lowest(survey, wedges)
        and if wedges.any(wedge => rock_order.is_rock(survey, wedge)) {
          (left >= end.left or survey.left.log.material(left).soil.is_rock())
            and (right >= end.right or survey.right.log.material(right).soil.is_rock())
        }
    }

    is_left_next = right >= end.right
      or (left < end.left and age(survey.left.log, left) <= age(survey.right.log, right))
    if is_left_next {
      wedges.push(:tapers(:left, left))
      left += 1
    } else {
      wedges.push(:tapers(:right, right))
      right += 1
    }
  }

  wedges
}

// Where wedges from both holes overlap, the one that seems younger is drawn on top: soil over rock,
// then soft over firm, then shallow over deep.
fn age(log: Log, index: Size) -> (Bool, Int, Int) {
  material = log.material(index)
  (material.soil.is_rock(), Int(material.firmness), log.top(index))
}

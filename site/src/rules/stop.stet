// The layers of the deeper hole that lie under where the other one stopped. That hole says nothing
// about them, so they mustn't rise toward its bottom. A hole that ended in unconnected rock
// didn't merely stop, and has no such layers beside it.
import ./between { has_same_courses, is_wedge, lacks_wedges, stays_between }
import ./decisions { Link, Side }
import ./slices { Below, Slice, depth_of, is_stacked, stack_descends }
import ./survey { Survey }

// The deeper hole, and the depth in it at which the layers below the other's stop begin.
pub data Stop { deeper: Side, top_cm: Int }

pub fn find(survey: Survey, links: [Link]) -> Stop? {
  claim if result is some(stop) {
    every link in links {
      survey.hole(stop.deeper).log.base(link.at(stop.deeper)) <= stop.top_cm
    }
  }

  deeper = if survey.left.log.depth() > survey.right.log.depth() { Side.left } else { :right }
  (log, first) = (survey.hole(deeper).log, first_below(survey, links, deeper))
  if first < log.size() { Stop { deeper, top_cm: log.top(first) } } else { none }
}

// The first of a hole's layers that's below the other's stop, or the log's size if none is.
pub fn first_below(survey: Survey, links: [Link], side: Side) -> Size {
  spec own = survey.hole(side).log
  claim result <= own.size()
  claim every layer in 0..own.size() {
    (layer >= result)
      == (own.top(layer) >= survey.hole(side.other()).log.depth()
        and links.all(link => link.at(side) < layer)
        and not ends_in_unconnected_rock(survey, links, side.other()))
  }

  (log, stop_cm) = (survey.hole(side).log, survey.hole(side.other()).log.depth())
  if ends_in_unconnected_rock(survey, links, side.other()) { return log.size() }
  for layer in 0..log.size() {
    if log.top(layer) >= stop_cm and links.all(link => link.at(side) < layer) { return layer }
  }

  log.size()
}

fn ends_in_unconnected_rock(survey: Survey, links: [Link], side: Side) -> Bool {
  log = survey.hole(side).log
  last = log.layers.last() else return false
  last.material.soil.is_rock() and not links.any(link => link.at(side) == log.size() - 1)
}

// No layer below the stop is shallower in the slices than it was `logged` in the deeper hole.
pub spec fn Stop.is_respected(self, slices: [Slice], logged: [Slice]) -> Bool {
  every i in 0..slices.size {
    if is_wedge(logged[i], @deeper) and logged[i].top_cm >= @top_cm {
      slices[i].thickness() == 0 or slices[i].top_cm >= logged[i].top_cm
    }
  }
}

// Every connected bed begins above the stop, as it was `logged` in the deeper hole.
pub spec fn Stop.is_under_connections(self, logged: [Slice]) -> Bool {
  every slice in logged {
    if slice.course is :connects(_) { slice.top_cm < @top_cm }
  }
}

// Lowers the layers below the stop to their `logged` tops in the deeper hole, or to the base if
// that comes first. The bed just above takes up the room. That may be a wedge from the other hole,
// but only where those wedges are `in_reach`. Elsewhere they go down too, and so stay closed.
pub fn Stop.sink(self, slices: [Slice], logged: [Slice], in_reach: Bool) -> List<Slice> {
  proved require is_stacked(slices) and is_stacked(logged) and has_same_courses(slices, logged)
  claim is_stacked(result) and has_same_courses(result, slices)
  claim depth_of(result) == depth_of(slices)
  claim @is_respected(result, logged) and stays_between(result, slices, logged)
  claim every i in 0..slices.size {
    if logged[i].top_cm < @top_cm { result[i].thickness() >= slices[i].thickness() }
  }

  claim if not in_reach and lacks_wedges(slices, @deeper.other()) {
    if lacks_wedges(logged, @deeper.other()) { lacks_wedges(result, @deeper.other()) }
  }

  first = logged.find_where(slice => {
    slice.top_cm >= @top_cm and (is_wedge(slice, @deeper) or not in_reach)
  }) else return slices.list()

  proof stack_descends(slices)
  proof stack_descends(logged)
  depth_cm = depth_of(slices)
  List.filled_by(slices.size, i => Slice {
    course: slices[i].course,
    top_cm: sunk(slices[i].top_cm, if i >= first { logged[i].top_cm } else { 0 }, depth_cm),
    base_cm: sunk(slices[i].base_cm, if i + 1 >= first { logged[i].base_cm } else { 0 }, depth_cm),
  })
}

fn sunk(boundary_cm: Below, least_cm: Below, base_cm: Below) -> Below {
  min(max(boundary_cm, least_cm), base_cm)
}

// The cross section. The drawing and the interpolated column both come from `slices_at`.
import ./between {
  blend, has_same_courses, keeps_thickness, lacks_wedges, mix, mixed_thickness, pinch_out,
  stays_between,
}
import ./borehole { Height, Log }
import ./courses { Course }
import ./decisions { Link, Side }
import ./first_rock
import ./slices { Slice, depth_of, is_stacked, shows_branches, shows_log }
import ./stop { Stop }
import ./suggest
import ./survey { Distance, Survey }

part lemmas/section

// The slices are kept at the two holes, and at the places short of them where the other hole's
// wedges end. A boundary bends only there, and where the base cuts off a layer below the stop.
pub type Section {
  pub readonly distance_cm: Distance,
  margin_cm: Int,
  left_surface_cm: Height,
  right_surface_cm: Height,
  at_left: List<Slice>,
  near_left: List<Slice>,
  near_right: List<Slice>,
  at_right: List<Slice>,
  pub readonly stop: Stop?,
}
  claim 5 <= @margin_cm and 2 * @margin_cm < @distance_cm
  claim is_stacked(@at_left) and is_stacked(@near_left)
  claim is_stacked(@at_right) and is_stacked(@near_right)
  claim has_same_courses(@at_left, @near_left) and has_same_courses(@at_left, @near_right)
  claim has_same_courses(@at_left, @at_right)
  claim lacks_wedges(@near_right, :left) and lacks_wedges(@at_right, :left)
  claim lacks_wedges(@near_left, :right) and lacks_wedges(@at_left, :right)
  claim stays_between(@near_left, @at_left, @at_right)
  claim stays_between(@near_right, @at_left, @at_right)
  claim keeps_thickness(@near_left, @at_left, @at_right)
  claim keeps_thickness(@near_right, @at_left, @at_right)
  claim if @stop is some(it) {
    it.is_under_connections(if it.deeper == :left { @at_left } else { @at_right })
  }

pub fn Section.new(survey: Survey) -> Section {
  // Whatever has been saved or opened, there's a section to draw.
  claim never panics
  claim result.distance_cm == survey.distance_cm and result.fits(survey)
  claim result.left_surface_cm == survey.left.surface_cm
  claim result.right_surface_cm == survey.right.surface_cm
  claim depth_of(result.at_left) == survey.left.log.depth()
  claim depth_of(result.at_right) == survey.right.log.depth()
  claim shows_log(result.at_left, survey.left.log, :left)
  claim shows_log(result.at_right, survey.right.log, :right)
  claim shows_branches(result.at_left, result.courses(), survey.left.log, :left)
  claim shows_branches(result.at_right, result.courses(), survey.right.log, :right)
  claim every slice in result.at_left {
    courses.agrees_with(slice.course, suggest.connections(survey))
  }

  claim every link in suggest.connections(survey) { result.has(:connects(link)) }
  claim every pin in survey.decisions.pins { result.has(:connects(pin)) }
  claim result.stop == stop.find(survey, suggest.connections(survey))
  claim result.courses() == courses.in_order(survey, suggest.connections(survey))

  links = suggest.connections(survey)
  order = courses.in_order(survey, links)
  at_left = slices.in_hole(order, :left, survey.left.log, survey.right.log)
  at_right = slices.in_hole(order, :right, survey.right.log, survey.left.log)
  distance_cm = survey.distance_cm
  margin_cm = distance_cm * (100 - survey.settings.reach) / 100
  var near_left = pinch_out(blend(at_left, at_right, margin_cm, distance_cm), at_left, :right)
  var near_right = pinch_out(blend(at_right, at_left, margin_cm, distance_cm), at_right, :left)

  // The shorter hole's wedges have to open from the depth to which the beds have sunk.
  found = stop.find(survey, links)
  if found is some(it) {
    prove it.is_under_connections(if it.deeper == :left { at_left } else { at_right })
    match it.deeper {
      :left => near_left = it.sink(near_left, at_left, in_reach: false)
      :right => near_right = it.sink(near_right, at_right, in_reach: false)
    }
  }

  Section {
    distance_cm,
    margin_cm,
    left_surface_cm: survey.left.surface_cm,
    right_surface_cm: survey.right.surface_cm,
    at_left,
    near_left,
    near_right,
    at_right,
    stop: found,
  }
}

pub fn Section.courses(self) -> List<Course> { @at_left.map(slice => slice.course) }

pub fn Section.has(self, course: Course) -> Bool { @at_left.any(slice => slice.course == course) }

// Whether the survey has every layer that the section's beds are made of.
pub fn Section.fits(self, survey: Survey) -> Bool {
  @at_left.all(slice => match slice.course {
    :connects(link) => survey.has_layers_of(link)
    :tapers(side, layer) => layer < survey.hole(side).log.size()
  })
}

fn Section.in_hole(self, side: Side) -> [Slice] {
  if side == :left { @at_left } else { @at_right }
}

// The offset at which the wedges from one hole end.
pub fn Section.tip(self, from: Side) -> Int {
  if from == :left { @distance_cm - @margin_cm } else { @margin_cm }
}

// An offset is a distance from the left hole, toward the right one.
pub fn Section.surface_at(self, offset_cm: Int) -> Int {
  mix(@left_surface_cm, @right_surface_cm, offset_cm, @distance_cm)
}

pub fn Section.slices_at(self, offset_cm: Int) -> List<Slice> {
  require 0 <= offset_cm <= @distance_cm
  claim never panics
  claim is_stacked(result) and has_same_courses(result, @at_left)
  claim if offset_cm == 0 { result == @at_left }
  claim if offset_cm == @distance_cm { result == @at_right }
  claim if offset_cm >= @tip(:left) { lacks_wedges(result, :left) }
  claim if offset_cm <= @tip(:right) { lacks_wedges(result, :right) }

  // A connected bed is never shallower or deeper than both holes found it. One that tapers can be.
  claim stays_between(result, @at_left, @at_right)
  claim keeps_thickness(result, @at_left, @at_right)

  // Beside a hole, a connected bed is no thinner than its straight boundaries make it. This is for
  // `every_connection_is_seen`, by way of `shows_beside_its_hole`. That looks both 1 cm and 2 cm
  // from a hole, since rounding can hide a thin bed at either, but not at both.
  claim every i in 0..result.size {
    if result[i].course is :connects(_) {
      (if offset_cm <= 2 {
        result[i].thickness() >= mixed_thickness(@at_left[i], @near_left[i], offset_cm, @margin_cm)
      })
        and if offset_cm >= @distance_cm - 2 {
          result[i].thickness()
            >= mixed_thickness(@near_right[i], @at_right[i], offset_cm - @tip(:left), @margin_cm)
        }
    }
  }

  claim if @stop is some(it) { it.is_respected(result, @in_hole(it.deeper)) }

  (first_bend, second_bend) = (@tip(:right), @tip(:left))
  straight = if offset_cm <= first_bend {
    blend(@at_left, @near_left, offset_cm, first_bend)
  } else if offset_cm < second_bend {
    blend(@near_left, @near_right, offset_cm - first_bend, second_bend - first_bend)
  } else {
    blend(@near_right, @at_right, offset_cm - second_bend, @margin_cm)
  }

  found = @stop else return straight
  if not @is_in_reach(found.deeper, offset_cm) { return straight }
  found.sink(straight, @in_hole(found.deeper), @is_in_reach(found.deeper.other(), offset_cm))
}

// Whether the wedges from one hole can get as far as an offset.
fn Section.is_in_reach(self, from: Side, offset_cm: Int) -> Bool {
  if from == :left { offset_cm < @tip(:left) } else { offset_cm > @tip(:right) }
}

// The bed connects the layer, or else is its wedge. That has the layer's recorded top and base at
// its own hole, and nothing left a centimeter short of the other.
spec fn shows_layer(section: Section, bed: Size, log: Log, side: Side, layer: Size) -> Bool {
  own = section.in_hole(side)[bed]
  far = section.slices_at(if side == :left { section.distance_cm - 1 } else { 1 })[bed]
  match own.course {
    :connects(link) => (if side == :left { link.left } else { link.right }) == layer
    :tapers(from, index) => (from, index) == (side, layer)
      and own.top_cm == (if layer == 0 { 0 } else { log.layers[layer - 1].base_cm })
      and own.base_cm == log.layers[layer].base_cm
      and far.top_cm == far.base_cm
  }
}

// This is said without the helpers that the code shares with its other claims.
pub proof fn every_layer_is_shown(survey: Survey, side: Side, layer: Size) {
  spec log = if side == :left { survey.left.log } else { survey.right.log }

  require layer < log.layers.size

  claim if Section.new(survey) returns section {
    any bed in 0..section.at_left.size { shows_layer(section, bed, log, side, layer) }
  }

  if Section.new(survey) returns section {
    prove courses.runs_through(section.courses(), side, 0, log.size())
    prove section.courses().any(course => course.layer_at(side) == layer)
    if section.courses().find_where(course => course.layer_at(side) == layer) is some(bed) {
      if section.courses()[bed] is :tapers(_, _) {
        a_wedge_fills_its_layer(section.in_hole(side), log, side, bed, layer)
      }

      prove shows_layer(section, bed, log, side, layer)
    }
  }
}

// A layer is below the stop when its top is at least as deep as the other hole was drilled, and
// neither it nor any layer under it is connected, unless that hole ended in unconnected rock.
spec fn is_below_stop(survey: Survey, side: Side, layer: Size) -> Bool {
  survey.hole(side).log.top(layer) >= survey.hole(side.other()).log.depth()
    and merely_stopped(survey, side.other())
    and every link in suggest.connections(survey) { link.at(side) < layer }
}

// The hole is empty, or its last layer is soil or is connected.
spec fn merely_stopped(survey: Survey, side: Side) -> Bool {
  log = survey.hole(side).log
  log.size() == 0
    or not log.material(log.size() - 1).soil.is_rock()
    or any link in suggest.connections(survey) { link.at(side) == log.size() - 1 }
}

// Nobody is told that a layer is shallower than it was logged, just because the other hole stopped.
pub proof fn nothing_rises_to_a_stop(survey: Survey, offset_cm: Int) {
  require 0 <= offset_cm <= survey.distance_cm
  claim if Section.new(survey) returns section {
    every slice in section.slices_at(offset_cm) {
      if slice.course is :tapers(side, layer) and is_below_stop(survey, side, layer) {
        slice.thickness() == 0 or slice.top_cm >= survey.hole(side).log.top(layer)
      }
    }
  }

  // Such a layer is in the deeper hole, and begins no higher than the section's stop.
  if Section.new(survey) returns section {
    prove every slice in section.at_left {
      if slice.course is :tapers(side, layer) and is_below_stop(survey, side, layer) {
        section.stop is some(it)
          and it.deeper == side
          and it.top_cm <= survey.hole(side).log.top(layer)
      }
    }
  }
}

// Both of the link's layers have a centimeter for each of their connections.
spec fn has_room(survey: Survey, link: Link) -> Bool {
  links = suggest.connections(survey)
  links.count(it => it.left == link.left) <= survey.left.log.thickness(link.left)
    and links.count(it => it.right == link.right) <= survey.right.log.thickness(link.right)
}

// A connected bed is a centimeter thick or more at every point, unless one of its layers is split
// into more branches than it has centimeters.
pub proof fn no_connection_is_hidden(survey: Survey, offset_cm: Int) {
  require 0 <= offset_cm <= survey.distance_cm
  claim if Section.new(survey) returns section {
    every slice in section.slices_at(offset_cm) {
      if slice.course is :connects(link) and has_room(survey, link) { slice.thickness() > 0 }
    }
  }

  if Section.new(survey) returns section {
    links = suggest.connections(survey)
    prove every bed, slice in section.at_left {
      if slice.course is :connects(link) and has_room(survey, link) {
        slice.thickness() > 0 and section.at_right[bed].thickness() > 0
      }
    } by {
      branches_are_links(section.courses(), links, bed, :left)
      branches_are_links(section.courses(), links, bed, :right)
    }
  }
}

// Even such a bed has some thickness at one of the holes, and somewhere between them.
pub proof fn every_connection_is_seen(survey: Survey, bed: Size) {
  claim if Section.new(survey) returns section {
    if section.courses().get(bed) is some(:connects(_)) {
      (section.at_left[bed].thickness() > 0 or section.at_right[bed].thickness() > 0)
        and any offset_cm in 1..survey.distance_cm {
          section.slices_at(offset_cm)[bed].thickness() > 0
        }
    }
  }

  if Section.new(survey) returns section {
    if section.courses().get(bed) is some(:connects(_)) {
      is_a_last_branch(section.courses(), suggest.connections(survey), bed)
      prove section.at_left[bed].thickness() > 0 or section.at_right[bed].thickness() > 0
      shows_beside_its_hole(section, bed)
    }
  }
}

// Whoever asks to join the first rock gets that bed, or else a true reason why there's none.
pub proof fn first_rock_is_joined_or_explained(survey: Survey) {
  require survey.settings.always_join == :first_rock
  claim if Section.new(survey) returns section {
    match first_rock.join(survey) {
      :unasked => false
      :made(link) => first_rock.is_pair(survey, link) and section.has(:connects(link))
      :refused(reason) => first_rock.is_true(reason, survey) and every link: Link {
        if first_rock.is_pair(survey, link) { not section.has(:connects(link)) }
      }
    }
  }

  if Section.new(survey) returns section {
    links = suggest.connections(survey)
    prove every link: Link {
      if section.has(:connects(link)) { links.has(link) }
    }

    if first_rock.join(survey) is :refused(_) {
      prove every link in links { not first_rock.is_pair(survey, link) }
    }
  }
}

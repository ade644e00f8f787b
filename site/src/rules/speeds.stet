// How fast a shear wave goes through each bed between the holes, and through several in turn.
import big { Integer }
import ./between { Span, mix }
import ./borehole { Speed }
import ./courses { Course }
import ./decisions { Side }
import ./slices { Below, Slice, depth_of, is_stacked }
import ./survey { Survey }

part lemmas/speeds

// A bed's depths and its speed, at one point of the section.
pub data Bed { top_cm: Below, base_cm: Below, speed: Speed? } where top_cm < base_cm

// The slices that have any thickness at a point, each with its speed there.
pub fn beds_of(survey: Survey, slices: [Slice], offset_cm: Int, distance_cm: Span) -> List<Bed> {
  proved require is_stacked(slices) and 0 <= offset_cm <= distance_cm
  claim reach_to(result, depth_of(slices))
  claim come_from(result, survey, slices, offset_cm, distance_cm) and lack_none_of(result, slices)

  var beds = List<Bed>()
  for index, slice in slices {
    invariant reach_to(beds, depth_of(slices[..index]))
    invariant come_from(beds, survey, slices, offset_cm, distance_cm)
    invariant lack_none_of(beds, slices[..index])

    if slice.thickness() == 0 { continue }
    speed = of_bed(survey, slice.course, offset_cm, distance_cm)
    beds.push(Bed { top_cm: slice.top_cm, base_cm: slice.base_cm, speed })
  }

  beds
}

pub fn of_bed(survey: Survey, course: Course, offset_cm: Int, distance_cm: Span) -> Speed? {
  require 0 <= offset_cm <= distance_cm
  claim match course {
    :connects(link) => runs_straight(
      result,
      survey.left.log.layers[link.left].speed,
      survey.right.log.layers[link.right].speed,
      offset_cm,
      distance_cm,
    )
    :tapers(side, layer) => result == survey.hole(side).log.layers[layer].speed
  }

  match (logged(survey, course, :left), logged(survey, course, :right)) {
    (some(left), some(right)) => mix(left, right, offset_cm, distance_cm)
    (some(left), none) => left
    (none, right) => right
  }
}

fn logged(survey: Survey, course: Course, side: Side) -> Speed? {
  survey.hole(side).log.speed(try course.layer_at(side))
}

// The beds' thickness over the time that a wave takes through them, or none if one has no speed.
// The time is kept as an exact fraction, since a float could put a half on either side of the line
// between two site classes.
pub fn average(beds: [Bed]) -> Speed? {
  claim (result is none) == (beds.is_empty() or beds.any(bed => bed.speed is none))
  claim if result is some(speed) { is_average(speed, beds) and is_within(speed, beds) }

  var thickness_cm = 0, time = Integer.from_int(0), divisor = Integer.from_int(1)
  for index, bed in beds {
    invariant thickness_cm == thickness_of(beds[..index])
    invariant time.value() == scaled_time(beds[..index]) and divisor.value() == scale(beds[..index])

    speed = try bed.speed
    thickness_cm += bed.base_cm - bed.top_cm
    time = time.mul_int(speed).add(divisor.mul_int(bed.base_cm - bed.top_cm))
    divisor = divisor.mul_int(speed)
  }

  // Only an empty list takes no time.
  rounded = try divisor.mul_int(2 * thickness_cm).add(time).div_rem_floor(time.mul_int(2))
  proof average_is_within(beds, rounded.quotient.value())
  rounded.quotient.to_int() else panic("an average lies between the speeds")
}

spec fn runs_straight(speed: Speed?, left: Speed?, right: Speed?, part: Int, whole: Int) -> Bool {
  if left is some(a) and right is some(b) {
    speed is some(mixed) and rounds_to(mixed, a * (whole - part) + b * part, whole)
  } else {
    speed == (if left is none { right } else { left })
  }
}

// `rounded` is the nearest whole number to a fraction, and the greater one in a tie.
spec fn rounds_to(rounded: Int, numerator: Int, denominator: Int) -> Bool {
  (2 * rounded - 1) * denominator <= 2 * numerator < (2 * rounded + 1) * denominator
}

pub spec fn is_average(speed: Int, beds: [Bed]) -> Bool {
  rounds_to(speed, thickness_of(beds) * scale(beds), scaled_time(beds))
}

// It's no slower than the slowest of the beds, and no faster than the fastest.
pub spec fn is_within(speed: Int, beds: [Bed]) -> Bool {
  beds.any(bed => bed.speed is some(own) and own <= speed)
    and beds.any(bed => bed.speed is some(own) and speed <= own)
}

pub spec fn thickness_of(beds: [Bed]) -> Int { beds.sum(bed => bed.base_cm - bed.top_cm) }

// Claims have no fractions, so the travel time is multiplied by this, the product of the speeds.
spec fn scale(beds: [Bed]) -> Int {
  claim result > 0

  last = beds.last() else return 1
  scale(beds[..beds.size - 1]) * (last.speed else 1)
}

spec fn scaled_time(beds: [Bed]) -> Int {
  claim result >= 0 and (result == 0) == beds.is_empty()

  last = beds.last() else return 0
  above = beds[..beds.size - 1]
  scaled_time(above) * (last.speed else 1) + (last.base_cm - last.top_cm) * scale(above)
}

// The beds begin at the ground, and each begins where the one above ends.
pub spec fn reach_to(beds: [Bed], depth_cm: Int) -> Bool {
  (beds.last()?.base_cm else 0) == depth_cm and every i in 0..beds.size {
    beds[i].top_cm == (if i == 0 { 0 } else { beds[i - 1].base_cm })
  }
}

// Each bed is one of the slices, and has that one's speed.
pub spec fn come_from(
  beds: [Bed],
  survey: Survey,
  slices: [Slice],
  offset_cm: Int,
  distance_cm: Span,
) -> Bool {
  every bed in beds {
    any slice in slices {
      bed.top_cm == slice.top_cm
        and bed.base_cm == slice.base_cm
        and bed.speed == of_bed(survey, slice.course, offset_cm, distance_cm)
    }
  }
}

pub spec fn lack_none_of(beds: [Bed], slices: [Slice]) -> Bool {
  every slice in slices {
    if slice.thickness() > 0 { beds.any(bed => bed.top_cm == slice.top_cm) }
  }
}

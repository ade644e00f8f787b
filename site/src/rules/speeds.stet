// How fast a shear wave goes through each bed between the holes, and through several in turn.
import big { Integer }
import ./between { mix }
import ./borehole { Speed }
import ./courses { Course }
import ./decisions { Side }
import ./slices { Below }
import ./survey { Survey }

// A bed's depths and its speed, at one point of the section.
pub data Bed { top_cm: Below, base_cm: Below, speed: Speed? }

pub fn of_bed(survey: Survey, course: Course, offset_cm: Int) -> Speed? {
  require 0 <= offset_cm <= survey.distance_cm

  match (logged(survey, course, :left), logged(survey, course, :right)) {
    (some(left), some(right)) => mix(left, right, offset_cm, survey.distance_cm)
    (some(left), none) => left
    (none, right) => right
  }
}

fn logged(survey: Survey, course: Course, side: Side) -> Speed? {
  survey.hole(side).log.speed(try course.layer_at(side))
}

// The beds' thickness over the time that a wave takes through them, or none if one has no speed.
// The time is kept as an exact fraction, since a float could put a half on either side of the line
// between two site classes.
pub fn average(beds: [Bed]) -> Speed? {
  var thickness_cm = 0, time = Integer.from_int(0), divisor = Integer.from_int(1)
  for bed in beds {
    speed = try bed.speed
    thickness_cm += bed.base_cm - bed.top_cm
    time = time.mul_int(speed).add(divisor.mul_int(bed.base_cm - bed.top_cm))
    divisor = divisor.mul_int(speed)
  }

  // Only an empty list takes no time.
  rounded = try divisor.mul_int(2 * thickness_cm).add(time).div_rem_floor(time.mul_int(2))
  rounded.quotient.to_int() else panic("an average lies between the speeds")
}

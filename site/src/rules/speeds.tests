import ./borehole { max_speed, min_speed }
import ./column
import ./guesses
import ./helpers { Site, a_to_b, link, soft_clay }
import ./likeness
import ./section { Section }

fn stacked(parts: [(Int, Speed)]) -> List<Bed> {
  var beds = List<Bed>(), top_cm = 0
  for (thickness_cm, speed) in parts {
    beds.push(Bed { top_cm, base_cm: top_cm + thickness_cm, speed })
    top_cm += thickness_cm
  }

  beds
}

test "a bed's speed rounds a half up, whichever hole is the faster" {
  (left, right) = each((200, 201), (201, 200))
  survey = a_to_b([soft_clay(5_00, left)], [soft_clay(5_00, right)])
  along =
    [49_99, 50_00, 50_01].map(offset_cm => of_bed(survey, :connects(link(0, 0)), offset_cm, 100_00))
  expect along[0] == left and along[1] == 201 and along[2] == right
}

// 2 × 95 × 1625 ÷ 1720 is 179.506, and 2 × 105 × 315 ÷ 420 is exactly 157.5.
test "an average rounds an exact half up, however many beds it's made of" {
  expect average(stacked([(15_00, 95), (15_00, 1625)])) == 180
  for count in 1..=100 {
    expect average(stacked(List.filled_by(2 * count, i => (7, [105, 315][i % 2])))) == 158
  }
}

test "beds of one speed have that speed" {
  speed = each(min_speed, 179, 761, max_speed)
  expect average(stacked(List.filled_by(200, i => (i + 1, speed)))) == speed
}

expect average([]) is none

// Gives the layers of both holes these speeds, over and over.
fn with_speeds(take survey: Survey, given: [Speed?]) -> Survey {
  if given.is_empty() { return survey }
  for side in Side.all {
    for index in 0..survey.hole(side).log.size() {
      survey.set_speed(side, index, given[(2 * index + Int(side)) % given.size])
    }
  }

  survey
}

test "no speed changes a score, a connection, a depth, the soft soil or the depth to rock" (
  site: Site,
  given: List<Speed?>,
  point: u16,
) {
  plain = site.survey()
  survey = with_speeds(plain, given)
  section = Section(survey)
  expect section == Section(plain)
  for left in 0..plain.left.log.size() {
    for right in 0..plain.right.log.size() {
      expect likeness.of(survey, link(left, right)) == likeness.of(plain, link(left, right))
    }
  }

  offset_cm = Int(point) % (plain.distance_cm + 1)
  (now, was) = (column.at(survey, section, offset_cm), column.at(plain, section, offset_cm))
  expect now.rows == was.rows and now.surface_cm == was.surface_cm
  expect now.soft_thickness() == was.soft_thickness() and now.depth_to_rock() == was.depth_to_rock()
  expect guesses.other_rock(survey, section, now) == guesses.other_rock(plain, section, was)
  expect guesses.other_soft_soil(survey, section, now)
    == guesses.other_soft_soil(plain, section, was)
}

test "a speed shows unchanged at its own hole" (site: Site, given: List<Speed?>, side: Side) {
  survey = with_speeds(site.survey(), given)
  ground = column.at(survey, Section(survey), if side == :left { 0 } else { survey.distance_cm })
  for index, logged in survey.hole(side).log.layers {
    if logged.speed is not none { expect ground.speed_of(ground.rows[index]) == logged.speed }
  }
}

import ./borehole { max_speed, min_speed }
import ./helpers { a_to_b, link, soft_clay }

fn stacked(parts: [(Int, Speed)]) -> List<Bed> {
  var beds = List<Bed>(), top_cm = 0
  for (thickness_cm, speed) in parts {
    beds.push(Bed { top_cm, base_cm: top_cm + thickness_cm, speed })
    top_cm += thickness_cm
  }

  beds
}

test "a bed's speed rounds a half up, whichever hole is the faster" {
  (left, right) = each((200, 201), (201, 200))
  survey = a_to_b([soft_clay(5_00, left)], [soft_clay(5_00, right)])
  along = [49_99, 50_00, 50_01].map(offset_cm => of_bed(survey, :connects(link(0, 0)), offset_cm))
  expect along[0] == left and along[1] == 201 and along[2] == right
}

// 2 × 95 × 1625 ÷ 1720 is 179.506, and 2 × 105 × 315 ÷ 420 is exactly 157.5.
test "an average rounds an exact half up, however many beds it's made of" {
  expect average(stacked([(15_00, 95), (15_00, 1625)])) == 180
  for count in 1..=100 {
    expect average(stacked(List.filled_by(2 * count, i => (7, [105, 315][i % 2])))) == 158
  }
}

test "beds of one speed have that speed" {
  speed = each(min_speed, 179, 761, max_speed)
  expect average(stacked(List.filled_by(200, i => (i + 1, speed)))) == speed
}

expect average([]) is none

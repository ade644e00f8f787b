// Where things go in the drawing.
import ../rules/decisions { Side }
import ../rules/survey { Survey }
import ./room { Room }

pub const hole_width = 30.0
const top_margin = 74.0
const bottom_margin = 46.0

// The beds run from `left_x` to `right_x`, and the holes are drawn just outside those.
pub data Frame {
  width: F64,
  height: F64,
  left_x: F64,
  right_x: F64,
  has_labels: Bool,
  distance_cm: Int,
  highest_cm: Int,
  lowest_cm: Int,
}

// A phone has no room for the layers' names beside the holes.
pub fn Frame.new(survey: Survey, room: Room) -> Frame {
  (left, right) = (survey.left, survey.right)
  highest_cm = max(left.surface_cm, right.surface_cm)
  deepest = min(left.surface_cm - left.log.depth(), right.surface_cm - right.log.depth())
  (left_margin, right_margin) = if room.is_phone { (106.0, 70.0) } else { (226.0, 184.0) }
  Frame {
    width: F64(room.width),
    height: F64(room.height),
    left_x: left_margin,
    right_x: F64(room.width) - right_margin,
    has_labels: not room.is_phone,
    distance_cm: survey.distance_cm,
    highest_cm,
    lowest_cm: if survey.is_blank() { deepest - 10_00 } else { deepest },
  }
}

pub fn Frame.top_y(self) -> F64 { top_margin }

pub fn Frame.bottom_y(self) -> F64 { @height - bottom_margin }

pub fn Frame.x(self, offset_cm: Int) -> F64 { @left_x + F64(offset_cm) * @x_scale() }

// The offset that's drawn at `x`, as a round number that's about as fine as a pointer can aim.
pub fn Frame.offset_at(self, x: F64) -> Int {
  step = round_step(@distance_cm / 1000)
  steps = ((x - @left_x) / @x_scale() / F64(step)).round().to_int_clamped(0, @distance_cm)
  min(steps * step, @distance_cm)
}

pub fn Frame.y(self, height_cm: Int) -> F64 {
  top_margin + F64(@highest_cm - height_cm) * @y_scale()
}

pub fn Frame.tall(self, thickness_cm: Int) -> F64 { F64(thickness_cm) * @y_scale() }

// The left edge of a hole.
pub fn Frame.hole_x(self, side: Side) -> F64 {
  if side == :left { @left_x - hole_width } else { @right_x }
}

// How many times taller than life the section is drawn.
pub fn Frame.exaggeration(self) -> F64 { @y_scale() / @x_scale() }

fn Frame.x_scale(self) -> F64 { (@right_x - @left_x) / F64(@distance_cm) }

fn Frame.y_scale(self) -> F64 { (@bottom_y() - top_margin) / F64(@highest_cm - @lowest_cm) }

pub fn Frame.height_ticks(self) -> List<Int> { ticks(@lowest_cm, @highest_cm, 9) }

pub fn Frame.offset_ticks(self) -> List<Int> {
  ticks(0, @distance_cm, if @has_labels { 9 } else { 5 })
}

// Round numbers from `low` to `high`, no more than about `most` of them.
fn ticks(low: Int, high: Int, most: Int) -> List<Int> {
  step = round_step((high - low).ceil_div(most))
  first = low.ceil_div(step)
  List.filled_by(high.floor_div(step) - first + 1, i => (first + i) * step)
}

// The first of 1, 2, 5, 10, 20 and so on that's at least `least`.
fn round_step(least: Int) -> Int {
  var power = 1
  loop {
    for factor in [1, 2, 5] {
      if factor * power >= least { return factor * power }
    }

    power *= 10
  }
}

expect ticks(-2690, 540, 9) == [-2500, -2000, -1500, -1000, -500, 0, 500]
expect ticks(0, 80_00, 5) == [0, 20_00, 40_00, 60_00, 80_00]
expect ticks(-1, 0, 9) == [-1, 0]

// Where things go in the drawing.
import ../rules/decisions { Side }
import ../rules/meters
import ../rules/survey { Survey }
import ../words
import ./room { Room }

pub const hole_width = 30.0
const top_margin = 74.0
const bottom_margin = 46.0
const strip_and_key_height = 50.0

// A digit of the axes' size is no wider than this in any common font.
const letter_width = 7.0

// A hole's name takes about this much for each letter, if it's in capitals.
const capital_width = 11.5

// The beds run from `left_x` to `right_x`, and the holes are drawn just outside those.
pub data Frame {
  width: F64,
  height: F64,
  axis_x: F64,
  left_x: F64,
  right_x: F64,
  depth_room: F64,  // From a hole to the names of its layers.
  has_labels: Bool,
  name_letters: Size,  // The most characters that a hole's name is drawn with.
  distance_cm: Int,
  highest_cm: Int,
  lowest_cm: Int,
  strip_room: F64 = 0.0,  // This is added at the bottom, so that the strip moves nothing else.
}

// The margins widen for long numbers and words. A phone has no room for the layers' names.
pub fn Frame.new(survey: Survey, room: Room) -> Frame {
  (left, right) = (survey.left, survey.right)
  highest_cm = max(left.surface_cm, right.surface_cm)
  deepest = min(left.surface_cm - left.log.depth(), right.surface_cm - right.log.depth())
  lowest_cm = if survey.is_blank() { deepest - 10_00 } else { deepest }

  layers = left.log.layers + right.log.layers
  heights = height_ticks_between(lowest_cm, highest_cm).map(meters.show_briefly)
  axis_x = 36.0 + overhang(heights, 4)
  depth_room = 38.0 + overhang(layers.map(layer => meters.show(layer.base_cm)), 5)
  qualities = layers.map(layer => words.qualities(layer.material))
  name_room = if room.is_phone { 2.0 } else { 116.0 + overhang(qualities, 20) }
  margin = hole_width + depth_room + name_room

  // The left hole's name has the axis's room too.
  name_letters = if room.is_phone { 7 } else { 16 }
  right_margin = max(margin, capital_width * F64(min(right.name.char_count(), name_letters)))
  strip_room = if survey.has_speeds() { strip_and_key_height } else { 0.0 }
  Frame {
    width: F64(room.width),
    height: F64(room.height) + strip_room,
    axis_x,
    left_x: axis_x + (if room.is_phone { 0.0 } else { 6.0 }) + margin,
    right_x: F64(room.width) - right_margin,
    depth_room,
    has_labels: not room.is_phone,
    name_letters,
    distance_cm: survey.distance_cm,
    highest_cm,
    lowest_cm,
    strip_room,
  }
}

// How much more room the longest of these labels needs than one of the usual size.
fn overhang(labels: [Text], usual_size: Size) -> F64 {
  longest = labels.map(label => label.size).max() else 0
  letter_width * F64(max(longest - usual_size, 0))
}

pub fn Frame.top_y(self) -> F64 { top_margin }

pub fn Frame.bottom_y(self) -> F64 { @strip_y() - bottom_margin }

pub fn Frame.strip_y(self) -> F64 { @height - @strip_room }

pub fn Frame.x(self, offset_cm: Int) -> F64 { @left_x + F64(offset_cm) * @x_scale() }

// The offset that's drawn at `x`, as a round number that's about as fine as a pointer can aim.
pub fn Frame.offset_at(self, x: F64) -> Int {
  step = round_step(@distance_cm / 1000)
  steps = ((x - @left_x) / @x_scale() / F64(step)).round().to_int_clamped(0, @distance_cm)
  min(steps * step, @distance_cm)
}

pub fn Frame.y(self, height_cm: Int) -> F64 {
  top_margin + F64(@highest_cm - height_cm) * @y_scale()
}

pub fn Frame.tall(self, thickness_cm: Int) -> F64 { F64(thickness_cm) * @y_scale() }

// The left edge of a hole.
pub fn Frame.hole_x(self, side: Side) -> F64 {
  if side == :left { @left_x - hole_width } else { @right_x }
}

// How many times taller than life the section is drawn.
pub fn Frame.exaggeration(self) -> F64 { @y_scale() / @x_scale() }

fn Frame.x_scale(self) -> F64 { (@right_x - @left_x) / F64(@distance_cm) }

fn Frame.y_scale(self) -> F64 { (@bottom_y() - top_margin) / F64(@highest_cm - @lowest_cm) }

pub fn Frame.height_ticks(self) -> List<Int> { height_ticks_between(@lowest_cm, @highest_cm) }

fn height_ticks_between(low: Int, high: Int) -> List<Int> { ticks(low, high, 9) }

// The longest of their labels is "20000 m".
pub fn Frame.offset_ticks(self) -> List<Int> {
  ticks(0, @distance_cm, ((@right_x - @left_x) / (7.5 * letter_width)).floor().to_int_clamped(1, 9))
}

// Round numbers from `low` to `high`, no more than about `most` of them.
fn ticks(low: Int, high: Int, most: Int) -> List<Int> {
  step = round_step((high - low).ceil_div(most))
  first = low.ceil_div(step)
  List.filled_by(high.floor_div(step) - first + 1, i => (first + i) * step)
}

// The first of 1, 2, 5, 10, 20 and so on that's at least `least`.
fn round_step(least: Int) -> Int {
  var power = 1
  loop {
    for factor in [1, 2, 5] {
      if factor * power >= least { return factor * power }
    }

    power *= 10
  }
}

expect ticks(-2690, 540, 9) == [-2500, -2000, -1500, -1000, -500, 0, 500]
expect ticks(0, 80_00, 5) == [0, 20_00, 40_00, 60_00, 80_00]
expect ticks(-1, 0, 9) == [-1, 0]

// Reads the lengths and speeds that people type, and says what's wrong with them.
import ./borehole {
  Depth, Height, LogRefusal, Speed, max_depth, max_height, max_layers, max_speed, min_speed,
}
import ./meters
import ./survey { Distance, max_distance }

pub data Mistake { message: Text }

pub fn depth(text: Str) -> Depth { length_between(text, "A depth", 1, max_depth) }

pub fn height(text: Str) -> Height { length_between(text, "A height", -max_height, max_height) }

pub fn distance(text: Str) -> Distance { length_between(text, "The distance", 1_00, max_distance) }

pub fn offset(text: Str, distance_cm: Int) -> Int {
  length_between(text, "The point", 0, distance_cm)
}

// A blank is no speed.
pub fn speed(text: Str) -> Speed? {
  if text.is_blank() { return none }
  if text.trim().to_int() is some(number) and Speed.of(number) is some(typed) { return typed }
  fail Mistake {
    message: "“{text.trim()}” isn't a speed, which is a whole number from {min_speed} to {max_speed} m/s.",
  }
}

// What a field or a cell holds for a speed.
pub fn show_speed(shown: Speed?) -> Text { "{shown else return ""}" }

pub fn explain(refusal: LogRefusal) -> Text {
  match refusal {
    :full => "A log can have at most {max_layers} layers."
    :depth_taken => "Another layer already ends at that depth."
    :not_below(top) => "That base has to be deeper than the layer's top, at {meters.show(top)} m."
    :not_above(next_base) =>
      "That base has to be above the next one, at {meters.show(next_base)} m."
  }
}

fn length_between(text: Str, subject: Str, low: Int, high: Int) -> Int {
  claim if succeeds { low <= result <= high }

  if text.is_blank() { fail Mistake { message: "{subject} is needed, in meters." } }
  length = meters.parse(text) else fail Mistake {
    message: "“{text.trim()}” isn't a number of meters with at most two decimals.",
  }

  if length < low or length > high {
    range = "from {meters.show_briefly(low)} to {meters.show_briefly(high)} m"
    fail Mistake { message: "{subject} has to be {range}." }
  }

  length
}

expect depth("0,01") == 1 and height("-3.5") == -350 and offset("80", 80_00) == 80_00
expect depth("0") fails Mistake { message: "A depth has to be from 0.01 to 2000 m." }
expect distance(" ") fails Mistake { message: "The distance is needed, in meters." }
expect offset("80.01", 80_00) fails Mistake { message: "The point has to be from 0 to 80 m." }
expect speed("30") == 30 and speed(" 4000 ") == 4000 and speed(" ") is none
expect speed(each("29", "4001", "-200", "180.5", "180,0", "1e3", "200 m/s")) fails Mistake { .. }

// The layers that the geologist is looking at. There's at most one from each hole.
import ./rules/courses { Course }
import ./rules/decisions { Link, Side }

var left: Size? = none
var right: Size? = none

pub live pair: Link? = if @left is some(a) and @right is some(b) {
  Link { left: a, right: b }
} else {
  none
}

pub fn layer(side: Side) -> Size? {
  if side == :left { @left } else { @right }
}

pub fn is_on(course: Course) -> Bool {
  @left == course.layer_at(:left) and @right == course.layer_at(:right)
}

pub fn set_layer(side: Side, index: Size?) {
  if side == :left { @left = index } else { @right = index }
}

// A click on a layer completes a pair, or begins a new one. A second click takes it back.
pub fn click_layer(side: Side, index: Size) {
  if layer(side) == index { return set_layer(side, none) }
  if @pair is not none { clear() }
  set_layer(side, index)
}

pub fn choose(course: Course) {
  (@left, @right) = (course.layer_at(:left), course.layer_at(:right))
}

pub fn clear() { (@left, @right) = (none, none) }

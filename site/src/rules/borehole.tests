import json

const clay = Material { soil: :clay, color: :gray, firmness: :soft }

fn log_with(bases: [Depth]) -> Log {
  var log = Log()
  for base_cm in bases { _ = log.insert(Layer { base_cm, material: clay }) }
  log
}

fn thicknesses(log: Log) -> List<Int> { List.filled_by(log.size(), i => log.thickness(i)) }

test "layers can be entered in any order" {
  log = log_with([900, 150, 407])
  expect thicknesses(log) == [150, 257, 493]
  expect log.depth() == 900 and Log().depth() == 0
}

test "two layers can't end at one depth" {
  expect log_with([150, 150]) fails LogRefusal.depth_taken
}

test "a base moves up to a centimeter from its neighbors, and no further" {
  var log = log_with([100, 200, 300])
  expect log.move_base(1, 100) fails LogRefusal.not_below(100)
  expect log.move_base(1, 300) fails LogRefusal.not_above(300)
  log.move_base(1, 101)
  log.move_base(1, 299)
  log.move_base(2, max_depth)
  expect thicknesses(log) == [100, 199, max_depth - 299]
}

test "the layer below a removed one takes its place" {
  var log = log_with([100, 250, 300])
  log.remove(1)
  expect thicknesses(log) == [100, 200]
}

test "a full log takes no more layers" {
  var log = Log()
  for base_cm in 1..=max_layers { _ = log.insert(Layer { base_cm, material: clay }) }
  expect log.insert(Layer { base_cm: 5000, material: clay }) fails LogRefusal.full
}

test "a saved log whose depths are out of order isn't read" {
  saved = json.encode(log_with([100, 200]))
  expect json.try_decode<Log>(saved) == log_with([100, 200])
  expect json.try_decode<Log>(saved.replace("100", "300")) is none
}

import random { Rng }
import ./borehole { Layer, max_layers }
import ./helpers { Sketch, joining_first_rock, layer, link, pin_unless_crossing, survey_of }
import ./soil { Color, Firmness, Soil }
import ./survey { Settings }

fn clay_with_sand_in_it() -> Survey {
  survey_of(
    [layer(100, :fill), layer(700, :clay), layer(900, :gravel)],
    [
      layer(100, :fill), layer(300, :clay), layer(450, :sand), layer(700, :clay),
      layer(900, :gravel),
    ],
  )
}

test "a bed splits round a lens, which is left unmatched" {
  expect connections(clay_with_sand_in_it()) == [link(0, 0), link(1, 1), link(1, 3), link(2, 4)]
}

test "a bed that was described differently is still connected" {
  survey =
    survey_of([layer(300, :clay, :gray, :soft)], [layer(400, :silty_clay, :blue_gray, :firm)])
  expect connections(survey) == [link(0, 0)]
}

test "like layers pair off by position, without a zigzag" {
  layers = [layer(100, :clay), layer(200, :clay), layer(300, :clay)]
  expect connections(survey_of(layers, layers)) == [link(0, 0), link(1, 1), link(2, 2)]
}

test "a pin stays however poor its match, and the suggestions make way for it" {
  var survey = clay_with_sand_in_it()
  survey.pin(link(2, 2))
  expect connections(survey) == [link(0, 0), link(1, 1), link(2, 2), link(2, 4)]
  survey.settings.least_match = 100
  expect connections(survey) == [link(0, 0), link(1, 1), link(2, 2)]
}

test "a cut link isn't suggested again" {
  var survey = clay_with_sand_in_it()
  survey.cut(link(1, 1))
  expect connections(survey) == [link(0, 0), link(1, 3), link(2, 4)]
}

test "a hole with no layers has no connections" {
  expect connections(survey_of([], [layer(100, :clay)])).is_empty()
}

test "the search proposes only what the rules allow" (sketch: Sketch) {
  survey = sketch.survey()
  expect connections(survey) == proposal(survey)
}

test "a pair is suggested at exactly the least match, and not a point under it" {
  var survey = survey_of([layer(700, :clay)], [layer(700, :silty_clay)])
  survey.settings.least_match = 88
  expect connections(survey) == [link(0, 0)]
  survey.settings.least_match = 89
  expect connections(survey).is_empty()
}

// The second branch scores 88. At 73 it gains 16 and costs 15, and at 76 it gains 13 and costs 13.
test "a split is suggested only if it gains more than it costs" {
  var survey = survey_of([layer(700, :clay)], [layer(300, :clay), layer(700, :silty_clay)])
  survey.settings.least_match = 73
  expect connections(survey) == [link(0, 0), link(0, 1)]
  survey.settings.least_match = 76
  expect connections(survey) == [link(0, 0)]
}

// What follows is a model of the best suggestion, from README.md. All that it takes from the code
// is each pair's score. It considers every pair, and a pin is a condition here and not a gain.
// So is the join of the first rock.
fn required(survey: Survey) -> List<Link> {
  pins = survey.decisions.pins
  pair = link(layers_over_rock(survey.left.log.layers), layers_over_rock(survey.right.log.layers))
  is_joined = survey.settings.always_join == :first_rock
    and pair.left < survey.left.log.size()
    and pair.right < survey.right.log.size()
    and not survey.decisions.cuts.has(pair)
    and pins.all(pin => (pin.left - pair.left) * (pin.right - pair.right) >= 0)
  if is_joined { pins + [pair] } else { pins }
}

fn layers_over_rock(layers: [Layer]) -> Size {
  for index, it in layers {
    if it.material.soil is :limestone | :weathered_rock | :graywacke { return index }
  }

  layers.size
}

fn link_worth(survey: Survey, pair: Link, is_split: Bool) -> Int {
  least = survey.settings.least_match
  likeness.of(survey, pair).total - (least - 1) - (if is_split { (103 - least) / 2 } else { 0 })
}

fn worth(survey: Survey, links: [Link]) -> Int {
  var total = 0
  for index, pair in links {
    is_split = links[..index].any(it => it.left == pair.left or it.right == pair.right)
    total += link_worth(survey, pair, is_split)
  }

  total
}

// Tries every way of adding to `chosen` from the pairs that aren't yet `tried`. It's none if no way
// keeps the required links.
fn best_of_all(survey: Survey, chosen: List<Link>, tried: Int) -> Int? {
  width = survey.right.log.size()
  if tried == survey.left.log.size() * width { return worth(survey, chosen) }
  pair = link(tried / width, tried % width)
  var totals = List<Int?>()
  if not required(survey).has(pair) { totals.push(best_of_all(survey, chosen, tried + 1)) }
  if not survey.decisions.cuts.has(pair) and chosen.all(it => it.right <= pair.right) {
    totals.push(best_of_all(survey, chosen + [pair], tried + 1))
  }

  totals.filter_map(total => total).max()
}

// Where a walk down both holes has got to, and whether each of the layers there is already linked.
data Place { pair: Link, is_left_linked: Bool, is_right_linked: Bool }

// The same answer for logs of any size. At each pair the walk links it or doesn't, and then goes a
// layer down one of the holes.
fn best_of_walks(survey: Survey, place: Place, edit known: Map<Place, Int?>) -> Int? {
  (pair, pins) = (place.pair, required(survey))
  if pair.left == survey.left.log.size() or pair.right == survey.right.log.size() { return 0 }
  if known.get(place) is some(total) { return total }
  var totals = List<Int>()
  for is_linked in [false, true] {
    if (if is_linked { survey.decisions.cuts } else { pins }).has(pair) { continue }
    is_split = place.is_left_linked or place.is_right_linked
    gain = if is_linked { link_worth(survey, pair, is_split) } else { 0 }
    var onward = List<Place>()
    if not pins.any(pin => pin.left == pair.left and pin.right > pair.right) {
      onward.push(Place {
        pair: link(pair.left + 1, pair.right),
        is_left_linked: false,
        is_right_linked: is_linked or place.is_right_linked,
      })
    }

    if not pins.any(pin => pin.right == pair.right and pin.left > pair.left) {
      onward.push(Place {
        pair: link(pair.left, pair.right + 1),
        is_left_linked: is_linked or place.is_left_linked,
        is_right_linked: false,
      })
    }

    for next in onward {
      if best_of_walks(survey, next, edit known) is some(rest) { totals.push(gain + rest) }
    }
  }

  known[place] = totals.max()
  totals.max()
}

fn best_worth(survey: Survey) -> Int? {
  var known = Map<Place, Int?>()
  best_of_walks(
    survey,
    Place { pair: link(0, 0), is_left_linked: false, is_right_linked: false },
    edit known,
  )
}

test "no other set of links is better" (sketch: Sketch, settings: Settings) {
  var survey = sketch.survey(most_layers: 4)
  survey.settings = settings
  best = best_of_all(survey, [], 0)
  expect worth(survey, connections(survey)) == best
  expect best_worth(survey) == best
}

fn random_layers(count: Size, edit rng: Rng) -> List<Layer> {
  var layers = List<Layer>(), depth = 0
  for _ in 0..count {
    depth += 1 + rng.below(3_00)
    soil = Soil.all[rng.below(Soil.all.size)]
    color = Color.all[rng.below(Color.all.size)]
    layers.push(layer(depth, soil, color, Firmness.all[rng.below(Firmness.all.size)]))
  }

  layers
}

// Its cuts are of links that were suggested, and its pins are near the diagonal, so that both
// matter.
fn random_survey(left: Size, right: Size, edit rng: Rng) -> Survey {
  var survey = survey_of(random_layers(left, edit rng), random_layers(right, edit rng))
  survey.settings = Settings { least_match: rng.below(101), position_weight: rng.below(101) }
  for suggested in connections(survey) {
    if rng.below(5) == 0 { survey.cut(suggested) }
  }

  for _ in 0..rng.below(8) {
    index = rng.below(left)
    pin_unless_crossing(
      edit survey,
      link(index, min(index * right / left + rng.below(3), right - 1)),
    )
  }

  survey
}

test "no other set of links is better for longer logs" (seed: u32) {
  var rng = random.new(seed)
  (left, right) = (1 + rng.below(16), 1 + rng.below(16))
  unticked = random_survey(left, right, edit rng)
  for survey in [unticked, joining_first_rock(unticked)] {
    expect worth(survey, connections(survey)) == best_worth(survey)
  }
}

test "no other set of links is better for two full logs" {
  set_time_limit(120s)
  var rng = random.new(each(1, 2, 3))
  unticked = random_survey(max_layers, max_layers, edit rng)
  for survey in [unticked, joining_first_rock(unticked)] {
    expect worth(survey, connections(survey)) == best_worth(survey)
  }
}

// The 1,600 pairs of clay all lie between the peat and the sand, in the order of the left hole.
test "the search finds a link however many rejected ones come between it and the next" {
  (clay, sand) = (List.filled(40, Soil.clay), List.filled(45, Soil.sand))
  logs = [[Soil.peat].list() + clay + sand, [Soil.peat].list() + sand + clay].map(
    soils => List.filled_by(soils.size, index => layer(index + 1, soils[index]))
  )
  var survey = survey_of(logs[0], logs[1])
  survey.settings.position_weight = 0
  expect connections(survey) == [link(0, 0)].list() + List.filled_by(45, i => link(41 + i, 1 + i))
}

// Compares the speeds in the Column tab, the strip and its CSV with a model that works in floats.
// The model shares only the section's beds with the page.
import random { Rng }
import test_tabs { BrowserTab, css, wait }
import ../pages { open_with, shaking_at, store, stretch_titles, vs30_rows }
import ../rules/borehole { Layer }
import ../rules/decisions { Side }
import ../rules/helpers { a_to_b, layer, with_random_pins }
import ../rules/meters
import ../rules/section { Section }
import ../rules/soil { Soil }
import ../rules/survey { Survey }

with test_tabs

// A bed with some thickness, and the logged layer that describes it.
data Part { top_cm: Int, base_cm: Int, speed: Int?, side: Side, logged: Layer }

// The margin keeps an exact half from being lost to a float's own rounding.
fn rounded(speed: F64) -> Int { (speed + 0.5 + 1e-9).floor().to_int() else panic("no speed") }

fn parts_at(survey: Survey, section: Section, offset_cm: Int, describer: Side) -> List<Part> {
  section.slices_at(offset_cm).filter(slice => slice.base_cm > slice.top_cm).map(slice => {
    (side, index, ends) = match slice.course {
      :connects(pair) => (
        describer,
        pair.at(describer),
        [survey.left.log.layers[pair.left].speed, survey.right.log.layers[pair.right].speed],
      )
      :tapers(from, own) => (from, own, [survey.hole(from).log.layers[own].speed, none])
    }

    known = ends.filter_map(end => end)
    way = F64(offset_cm) / F64(survey.distance_cm)
    speed = known.last().map(last => rounded(F64(known[0]) + F64(last - known[0]) * way))
    logged = survey.hole(side).log.layers[index]
    Part { top_cm: slice.top_cm, base_cm: slice.base_cm, speed, side, logged }
  })
}

fn Part.time_to(self, depth_cm: Int) -> F64 {
  F64(depth_cm - @top_cm) / F64(@speed else panic("no speed"))
}

// Vs30, and its note.
fn figure(parts: [Part]) -> (Int?, Text) {
  var time = 0.0
  for part in parts {
    if part.speed is none { return (none, "No speed at {meters.show(part.top_cm)} m") }
    if part.base_cm >= 30_00 { return (rounded(3000.0 / (time + part.time_to(30_00))), "") }
    if part == parts[parts.size - 1] {
      is_rock = part.logged.material.soil is :limestone | :weathered_rock | :graywacke
      depth = meters.show(part.base_cm)
      if part.base_cm < 20_00 and not is_rock { return (none, "Ends at {depth} m") }
      return (rounded(3000.0 / (time + part.time_to(30_00))), "Assumed below {depth} m")
    }

    time += part.time_to(part.base_cm)
  }

  (none, "Ends at 0.00 m")
}

fn class_name(speed: Int?) -> Text {
  found = speed else return "Not known"
  ["ZE", "ZD", "ZC", "ZB", "ZA"][[179, 360, 760, 1500].count(limit => found > limit)]
}

fn with_unit(speed: Int?) -> Text { "{speed else return "Not known"} m/s" }

fn nearer(survey: Survey, offset_cm: Int) -> Side {
  if offset_cm > survey.distance_cm - offset_cm { :right } else { :left }
}

const stiffer_note = "Stiffer class than both holes"

// The classes' names sort from the stiffest to the softest.
fn is_stiffer(speed: Int?, survey: Survey, section: Section) -> Bool {
  speed is not none and [0, Int(survey.distance_cm)].all(hole_cm => {
    (at_hole, _) = figure(parts_at(survey, section, hole_cm, nearer(survey, hole_cm)))
    at_hole is not none and class_name(speed) < class_name(at_hole)
  })
}

// Returns all that the tab was expected to show.
fn check_tab(tab: BrowserTab, survey: Survey, offset_cm: Int) -> List<Text> {
  (section, near) = (Section(survey), nearer(survey, offset_cm))
  parts = parts_at(survey, section, offset_cm, near)
  (speed, note) = figure(parts)
  (other, _) = figure(parts_at(survey, section, offset_cm, near.other()))
  var lines: List<Text> = [with_unit(speed)]
  if note != "" { lines.push(note) }
  if other != speed and 0 < offset_cm < survey.distance_cm {
    lines.push("By {survey.hole(near.other()).name}'s descriptions: {with_unit(other)}")
  }

  if is_stiffer(speed, survey, section) { lines.push(stiffer_note) }
  lines.push(class_name(speed))
  expect shaking_at(tab, offset_cm) == lines

  var rows = List<List<Part>>()
  for part in parts {
    if rows.last() is some(row) and (row[0].side, row[0].logged) == (part.side, part.logged) {
      rows[rows.size - 1].push(part)
    } else {
      rows.push([part])
    }
  }

  (names, cells) = (tab.texts(css(".column .layer-name")), tab.texts(css(".column td:last-child")))
  expect cells == rows.map(row => row_speed(row))
  for index, row in rows {
    is_borrowed = cells[index] != "" and row[0].logged.speed is none
    lender = survey.hole(row[0].side.other()).name
    expect names[index].contains("speed from {lender}") == is_borrowed
  }

  lines + names
}

fn row_speed(branches: [Part]) -> Text {
  if branches.any(part => part.speed is none) { return "" }
  var time = 0.0
  for part in branches { time += part.time_to(part.base_cm) }
  "{rounded(F64(branches.sum(part => part.base_cm - part.top_cm)) / time)}"
}

fn check_strip_and_csv(tab: BrowserTab, survey: Survey) {
  section = Section(survey)
  var lines = List<Text>(), runs = List<(Text, Text, Text)>()
  for step in 0..=100 {
    offset_cm = rounded(F64(survey.distance_cm * step) / 100.0)
    (speed, caveat) = figure(parts_at(survey, section, offset_cm, nearer(survey, offset_cm)))
    var notes: List<Text> = if caveat == "" { [] } else { [caveat] }
    if is_stiffer(speed, survey, section) { notes.push(stiffer_note) }
    note = notes.join(". ")
    (at, name) = (meters.show(offset_cm), class_name(speed))
    lines.push(if speed is some(known) { "{at},{known},{name},{note}" } else { "{at},,,{note}" })
    if runs.last()?.0 == name { runs[runs.size - 1].2 = at } else { runs.push((name, at, at)) }
  }

  if (survey.left.log.layers + survey.right.log.layers).all(it => it.speed is none) { runs = [] }
  expect stretch_titles(tab) == runs.map(run => "{run.0} from {run.1} to {run.2} m")

  // A browser holds back downloads that come too fast.
  wait(1s)
  expect vs30_rows(tab) == lines
}

// The bases often fall on 20 m and 30 m, or a centimeter to either side.
fn random_log(edit rng: Rng) -> List<Layer> {
  soils = [Soil.clay, :sand, :marl, :limestone, :graywacke]
  var layers = List<Layer>(), base_cm = 0
  for _ in 0..rng.below(6) {
    base_cm += [1, 4_99, 5_00, 10_00, 10_00][rng.below(5)]
    speed = 30 + rng.below([200, 800, 3971][rng.below(3)])
    layers.push(
      layer(
        base_cm,
        soils[rng.below(soils.size)],
        speed: if rng.below(6) > 0 { speed } else { none },
      )
    )
  }

  layers
}

fn random_survey(edit rng: Rng) -> Survey {
  left = random_log(edit rng)
  right = random_log(edit rng)
  var survey = a_to_b(left, right)
  survey.distance_cm = [1_00, 1_25, 77_77, 20_000_00][rng.below(4)]
  with_random_pins(survey, edit rng)
}

// Returns all that the tab was expected to show, at five points.
fn check_survey(tab: BrowserTab, survey: Survey, edit rng: Rng) -> List<Text> {
  store(tab, survey)
  end = survey.distance_cm
  offsets = [0, rng.below(end), end / 2, end / 2 + 1, end]
  seen = offsets.flat_map(offset_cm => check_tab(tab, survey, offset_cm))
  check_strip_and_csv(tab, survey)
  seen
}

test "the tab, the strip and the CSV all give the model's speeds, classes and notes" {
  set_time_limit(120s)
  var rng = random.new(1), seen = List<Text>()
  tab = open_with(a_to_b([], []))
  for _ in 0..60 {
    survey = random_survey(edit rng)
    seen.extend(check_survey(tab, survey, edit rng))
  }

  for words in [
    "No speed", "Assumed", "Ends at", "By ", "speed from", "ZA", "ZB", "ZC", "ZD", "ZE",
  ] {
    expect seen.count(line => line.contains(words)) >= 3
  }
}

// Where each hole is slow in a different bed, the ground between them is faster than at either.
fn two_bed_log(is_slow_on_top: Bool, edit rng: Rng) -> List<Layer> {
  (slow, fast) = ([100, 300, 600][rng.below(3)], [600, 1400, 4000][rng.below(3)])
  (upper, lower) = if is_slow_on_top { (slow, fast) } else { (fast, slow) }
  soil = [Soil.marl, :limestone][rng.below(2)]
  base_cm = [19_00, 25_00, 30_00][rng.below(3)]
  [layer(10_00, :clay, speed: upper), layer(base_cm, soil, speed: lower)]
}

test "the tab and the CSV say that a class is stiffer than both holes' just where the model does" {
  set_time_limit(120s)
  var rng = random.new(1), seen = List<Text>()
  tab = open_with(a_to_b([], []))
  for _ in 0..40 {
    left = two_bed_log(true, edit rng)
    survey = a_to_b(left, two_bed_log(false, edit rng))
    seen.extend(check_survey(tab, survey, edit rng))
  }

  expect seen.count(line => line == stiffer_note) >= 10
}

// Compares the Column tab, notes and all, with a model that goes down a centimeter at a time. The
// model shares only the section's beds with the page.
import random { Rng }
import test_tabs { css }
import ../pages { move_to, open_with, store }
import ../rules/borehole { Layer }
import ../rules/decisions { Side }
import ../rules/helpers { a_to_b, layer, survey_of, with_random_pins }
import ../rules/meters
import ../rules/section { Section }
import ../rules/soil { Firmness, Material, Soil }
import ../rules/survey { Survey }

with test_tabs

// One centimeter of the column, and the logged layer that describes it.
data Sample { side: Side, index: Size, material: Material, is_tapering: Bool }

fn samples(survey: Survey, offset_cm: Int, describer: Side) -> List<Sample> {
  Section(survey).slices_at(offset_cm).flat_map(slice => {
    (side, index, is_tapering) = match slice.course {
      :connects(pair) => (describer, pair.at(describer), false)
      :tapers(from, own) => (from, own, true)
    }

    material = survey.hole(side).log.material(index)
    List.filled(slice.thickness(), Sample { side, index, material, is_tapering })
  })
}

fn Sample.is_rock(self) -> Bool { @material.soil is :limestone | :weathered_rock | :graywacke }

fn rock_figure(core: [Sample]) -> Text {
  depth_cm = core.find_where(it => it.is_rock()) else return "Not reached"
  "{meters.show(depth_cm)} m"
}

fn soft_figure(core: [Sample]) -> Text {
  soft_cm = core.count(it => not it.is_rock() and it.material.firmness is :soft | :very_soft)
  "{meters.show(soft_cm)} m"
}

// The soft soil and the rock, each followed by its notes, and then the name of each row.
fn expected(survey: Survey, offset_cm: Int) -> List<Text> {
  is_between = offset_cm != 0 and offset_cm != survey.distance_cm
  farther = if survey.distance_cm - offset_cm >= offset_cm { Side.right } else { :left }
  (core, other) = (samples(survey, offset_cm, farther.other()), samples(survey, offset_cm, farther))
  by_other = "By {survey.hole(farther).name}'s descriptions:"

  var lines: List<Text> = [soft_figure(core)]
  if is_between and soft_figure(other) != soft_figure(core) {
    lines.push("{by_other} {soft_figure(other)}")
  }

  lines.push(rock_figure(core))
  if is_between and core.first_where(it => it.is_rock()) is some(rock) and rock.is_tapering {
    own = survey.hole(rock.side)
    lines.push("Tapering from {own.name}, logged at {meters.show(own.log.top(rock.index))} m")
  }

  if is_between and rock_figure(other) != rock_figure(core) {
    lines.push("{by_other} {rock_figure(other)}")
  }

  for depth_cm, sample in core {
    if depth_cm > 0 and core[depth_cm - 1] == sample { continue }
    below = core[depth_cm..]
    lines.push(row_name(survey, sample, below.find_where(it => it != sample) else below.size))
  }

  lines
}

fn row_name(survey: Survey, sample: Sample, thickness_cm: Int) -> Text {
  (own, far) = (survey.hole(sample.side), sample.side.other())
  var logged: List<Int> = [own.log.thickness(sample.index)]
  for course in Section(survey).courses() {
    if course is :connects(pair) and pair.at(sample.side) == sample.index {
      logged.push(survey.hole(far).log.thickness(pair.at(far)))
    }
  }

  origin = if sample.is_tapering { "tapering from" } else { "as in" }
  name = "{sample.material.description()} {origin} {own.name}"
  if logged.any(logged_cm => thickness_cm <= 2 * logged_cm) { return name }
  "{name} logged only {meters.show(logged[0])} m thick"
}

// Thin layers lie beside thick ones, so that some of them swell.
fn random_log(edit rng: Rng) -> List<Layer> {
  soils = [Soil.peat, :clay, :sand, :marl, :limestone, :graywacke]
  var layers = List<Layer>(), base_cm = 0
  for _ in 0..rng.below(6) {
    base_cm += [1, 2, 10, 20, 3_00][rng.below(5)]
    layers.push(layer(base_cm, soils[rng.below(soils.size)], firmness: Firmness.all[rng.below(5)]))
  }

  layers
}

fn random_survey(edit rng: Rng) -> Survey {
  left = random_log(edit rng)
  right = random_log(edit rng)
  var survey = a_to_b(left, right)
  survey.distance_cm = 60_00
  with_random_pins(survey, edit rng)
}

// A page is slow to open, so one page is given many surveys.
test "each note shows just when its rule says so, beside the same figures" {
  set_time_limit(120s)
  var rng = random.new(1), seen = List<Text>()
  tab = open_with(survey_of([], []))
  for _ in 0..60 {
    survey = random_survey(edit rng)
    store(tab, survey)
    for offset_cm in [
      0,
      1,
      rng.below(30_00),
      30_00,
      30_01,
      30_00 + rng.below(30_00),
      59_99,
      60_00,
    ] {
      move_to(tab, offset_cm)
      shown = tab.texts(css(".figures > :nth-child(-n+3) dd, .column .layer-name"))[1..].list()
      expect shown == expected(survey, offset_cm)
      seen.extend(shown)
    }
  }

  for note in ["Tapering from", "logged only", "descriptions: Not reached", "descriptions: 0."] {
    expect seen.count(line => line.contains(note)) >= 10
  }
}

// How likely two layers are to be one bed. The numbers are a judgment, and not a measurement.
import ./decisions { Link }
import ./soil { Color, Firmness, Soil }
import ./survey { Survey }

// Each part is from 0, for nothing alike, to 100.
pub data Likeness { soil: Int, color: Int, firmness: Int, position: Int, total: Int }

pub fn of(survey: Survey, link: Link) -> Likeness {
  require survey.has_layers_of(link)
  claim 0 <= result.total <= 100
  claim never panics

  (left, right) = (survey.left.log.material(link.left), survey.right.log.material(link.right))
  soil = of_soils(left.soil, right.soil)
  color = of_colors(left.color, right.color)
  firmness = of_firmness(left.firmness, right.firmness)
  position = of_positions(survey, link)

  // Color and firmness can support a match of soils, but can't make one by themselves.
  description = soil * (50_00 + 20 * color + 30 * firmness) / 100_00
  lost = survey.settings.position_weight * (100 - position) / 100
  Likeness { soil, color, firmness, position, total: description * (100 - lost) / 100 }
}

fn of_soils(a: Soil, b: Soil) -> Int {
  if a.family == b.family { return max(0, 100 - (a.grade - b.grade).abs() * 4 / 5) }
  max(mistaken_for(a, b), mistaken_for(b, a))
}

// Soils of different families that loggers still confuse.
table mistaken_for(a: Soil, b: Soil) -> Int {
  :marl           | :clay or :silty_clay          => 70
  :peat           | :clay or :silty_clay or :silt => 40
  :weathered_rock | :gravel                       => 45
  :fill           | :gravel or :gravelly_sand     => 35
  _               | _                             => 0
}

fn of_colors(a: Color, b: Color) -> Int {
  distance = (a.lightness - b.lightness).abs()
    + (a.redness - b.redness).abs()
    + (a.yellowness - b.yellowness).abs()
  max(0, 100 - distance * 3 / 2)
}

fn of_firmness(a: Firmness, b: Firmness) -> Int { max(0, 100 - 35 * (Int(a) - Int(b)).abs()) }

// Beds may lie level or follow the ground, so the better of the two counts. The further apart the
// holes are, the further a bed can rise or fall between them.
fn of_positions(survey: Survey, link: Link) -> Int {
  rise = survey.right.surface_cm - survey.left.surface_cm
  offset = min(offset_between(survey, link, rise), offset_between(survey, link, 0))
  tolerance = 4_00 + survey.distance_cm / 10
  max(0, 100 - offset * 100 / tolerance)
}

// How far the thinner layer would have to move to lie wholly beside the thicker, if the right hole
// began `rise` higher than the left. So each branch of a bed that splits can score in full.
fn offset_between(survey: Survey, link: Link, rise: Int) -> Int {
  (left, right) = (survey.left.log, survey.right.log)
  top_drop = right.top(link.right) - rise - left.top(link.left)
  base_drop = right.base(link.right) - rise - left.base(link.left)
  if (top_drop > 0) == (base_drop > 0) { min(top_drop.abs(), base_drop.abs()) } else { 0 }
}

// Short ways for tests to make surveys.
import random { Rng }
import ./borehole { Borehole, Depth, Height, Layer, Log, Speed }
import ./decisions { Link }
import ./soil { Color, Firmness, Material, Soil }
import ./survey { Landmark, Reach, Survey }

pub fn layer(
  base_cm: Depth,
  soil: Soil,
  color: Color = :gray,
  firmness: Firmness = :firm,
  speed: Speed? = none,
) -> Layer {
  Layer { base_cm, material: Material { soil, color, firmness }, speed }
}

pub fn soft_clay(base_cm: Depth, speed: Speed? = none) -> Layer {
  layer(base_cm, :clay, :gray, :soft, speed)
}

pub fn graywacke(base_cm: Depth, speed: Speed? = none) -> Layer {
  layer(base_cm, :graywacke, :dark_gray, :hard, speed)
}

pub fn limestone(base_cm: Depth, speed: Speed? = none) -> Layer {
  layer(base_cm, :limestone, :white, :hard, speed)
}

pub fn peat(base_cm: Depth, speed: Speed? = none) -> Layer {
  layer(base_cm, :peat, :black, :very_soft, speed)
}

pub fn weathered(base_cm: Depth) -> Layer { layer(base_cm, :weathered_rock, :brown, :stiff) }

pub fn hole(layers: [Layer], surface_cm: Height = 0) -> Borehole {
  var log = Log()
  for each_layer in layers { _ = log.insert(each_layer) }
  Borehole { name: "Hole", surface_cm, log }
}

// Two holes on level ground, 60 meters apart.
pub fn survey_of(left: [Layer], right: [Layer]) -> Survey { Survey(hole(left), hole(right), 60_00) }

// Holes A and B, on level ground and 100 meters apart.
pub fn a_to_b(left: [Layer], right: [Layer]) -> Survey {
  var a = hole(left), b = hole(right)
  (a.name, b.name) = ("A", "B")
  Survey(a, b, 100_00)
}

// Clay over rock, with speeds. The clay is a little deeper in B.
pub fn plain_survey() -> Survey {
  a_to_b(
    [soft_clay(4_00, 200), graywacke(10_00, 800)],
    [soft_clay(6_00, 200), graywacke(10_00, 800)],
  )
}

// Clay over rock, with speeds. The clay is deeper and slower in B.
pub fn basin_survey() -> Survey {
  a_to_b(
    [soft_clay(6_00, 200), graywacke(40_00, 800)],
    [soft_clay(26_00, 120), graywacke(40_00, 800)],
  )
}

// The rock is so much deeper in B that it matches A's by only 40%.
pub fn buried_valley() -> Survey {
  a_to_b(
    [soft_clay(4_00, 200), graywacke(10_00, 800)],
    [soft_clay(28_00, 200), graywacke(34_00, 800)],
  )
}

// Both holes have the same clay over rock, but A's has a slab of limestone in it.
pub fn slab_over_graywacke() -> Survey {
  deep: List<Layer> = [soft_clay(28_00, 150), graywacke(34_00, 800)]
  slab: List<Layer> = [soft_clay(2_00, 150), limestone(2_50, 900)]
  a_to_b(slab + deep, deep)
}

// Both holes are ZC. A's gravel and B's sand tie, so the left hole's wedge lies on top.
pub fn tied_wedges() -> Survey {
  rock = graywacke(30_00, 1000)
  a_to_b(
    [layer(15_00, :gravel, :gray, :stiff, 420), peat(17_00, 70), rock],
    [layer(10_00, :sand, :yellow, :stiff, 320), rock],
  )
}

pub fn joining_first_rock(take survey: Survey) -> Survey {
  survey.settings.always_join = :first_rock
  survey
}

// Only A has speeds, and only B has peat.
pub fn marsh_survey() -> Survey {
  a_to_b(
    [soft_clay(10_00, 150), graywacke(30_00, 900)],
    [peat(4_00), soft_clay(14_00), graywacke(30_00)],
  )
}

// A's clay is pinned to both of B's.
pub fn split_survey(upper: Speed?, lower: Speed?, whole: Speed?) -> Survey {
  var survey =
    a_to_b([soft_clay(30_00, whole)], [soft_clay(15_00, upper), layer(30_00, :clay, speed: lower)])
  for right in 0..2 { survey.pin(link(0, right)) }
  survey
}

pub fn link(left: Size, right: Size) -> Link { Link { left, right } }

// A 40 m hole that met rock at 22 m, on the left of one that was stopped early. That one has the
// same 2 m of fill and the same clay, and then the layers in `under_clay`.
pub fn uneven_survey(clay_base_cm: Depth = 10_00, under_clay: [Layer] = []) -> Survey {
  fill = layer(2_00, :fill, :brown, :soft)
  var deep = hole(
    [
      fill,
      layer(14_00, :clay, :blue_gray, :soft),
      layer(22_00, :sand, :yellow),
      weathered(26_00),
      graywacke(40_00),
    ],
    surface_cm: 5_00,
  )
  clay = layer(clay_base_cm, :clay, :blue_gray, :soft)
  var short = hole([fill, clay].list() + under_clay.list(), surface_cm: 5_00)
  (deep.name, short.name) = ("A", "B")
  Survey(deep, short, 60_00)
}

// A 10 m hole that ended in rock, on the left of one that found 30 m of soil and then the layers in
// `under_gravel`.
pub fn valley_survey(under_gravel: [Layer] = []) -> Survey {
  edge = [weathered(4_00), graywacke(10_00)]
  valley = [
    layer(14_00, :clay, :blue_gray, :soft),
    layer(22_00, :sand, :yellow),
    layer(30_00, :gravel, :gray, :stiff),
  ]
  under_fill(edge, valley.list() + under_gravel.list())
}

// A 10 m hole that ended in limestone, on the left of one that went through it into clay.
pub fn slab_survey() -> Survey {
  under_fill([limestone(10_00)], [limestone(14_00), layer(30_00, :clay, :green, :stiff)])
}

// Two holes, 100 m apart, that each begin with the same 2 m of fill.
fn under_fill(left: [Layer], right: [Layer]) -> Survey {
  fill: List<Layer> = [layer(2_00, :fill, :brown, :soft)]
  var a = hole(fill + left.list(), surface_cm: 5_00)
  var b = hole(fill + right.list(), surface_cm: 5_00)
  (a.name, b.name) = ("A", "B")
  Survey(a, b, 100_00)
}

// The same holes, each on the other side.
pub fn mirrored(survey: Survey) -> Survey { Survey(survey.right, survey.left, survey.distance_cm) }

pub fn pin_unless_crossing(edit survey: Survey, pin: Link) {
  if survey.decisions.pin_crossed_by(pin) is none { survey.pin(pin) }
}

// Up to three pins, between any of the layers.
pub fn with_random_pins(take survey: Survey, edit rng: Rng) -> Survey {
  (left, right) = (survey.left.log.size(), survey.right.log.size())
  if left == 0 or right == 0 { return survey }
  for _ in 0..rng.below(4) {
    pin_unless_crossing(edit survey, link(rng.below(left), rng.below(right)))
  }

  survey
}

// A generated survey, with few enough kinds of layer that many of them match.
pub data Sketch {
  left: List<SketchedLayer>,
  right: List<SketchedLayer>,
  rise_cm: i8,
  pins: List<(u8, u8)>,
  cuts: List<(u8, u8)>,
  always_join: Landmark?,
}

pub data SketchedLayer { extra_cm: u8, soil: u8, firmness: Firmness }

pub fn Sketch.survey(self, most_layers: Size = 20) -> Survey {
  (left, right) = (stacked(@left, most_layers), stacked(@right, most_layers))
  var survey = Survey(hole(left), hole(right, @rise_cm), 60_00)
  survey.settings.always_join = @always_join
  if left.is_empty() or right.is_empty() { return survey }
  for (a, b) in @cuts { survey.cut(link(Int(a) % left.size, Int(b) % right.size)) }
  for (a, b) in @pins {
    pin_unless_crossing(edit survey, link(Int(a) % left.size, Int(b) % right.size))
  }

  survey
}

// A generated survey whose holes may be close enough for the base to be steep.
pub data Site { sketch: Sketch, extra_cm: u8, reach: Reach }

pub fn Site.survey(self) -> Survey {
  var survey = @sketch.survey(most_layers: 8)
  survey.distance_cm = 1_00 + Int(@extra_cm)
  survey.settings.reach = @reach
  survey
}

fn stacked(sketches: [SketchedLayer], most_layers: Size) -> List<Layer> {
  soils = [Soil.clay, :silty_clay, :sand, :gravel, :weathered_rock, :graywacke]
  var layers = List<Layer>(), depth = 0
  for sketch in sketches[..min(sketches.size, most_layers)] {
    depth += 1 + Int(sketch.extra_cm)
    layers.push(layer(depth, soils[Int(sketch.soil) % soils.size], firmness: sketch.firmness))
  }

  layers
}

// Short ways for tests to make surveys.
import ./borehole { Borehole, Depth, Height, Layer, Log }
import ./decisions { Link }
import ./soil { Color, Firmness, Material, Soil }
import ./survey { Survey }

pub fn layer(
  base_cm: Depth,
  soil: Soil,
  color: Color = :gray,
  firmness: Firmness = :firm,
) -> Layer {
  Layer { base_cm, material: Material { soil, color, firmness } }
}

pub fn hole(layers: [Layer], surface_cm: Height = 0) -> Borehole {
  var log = Log()
  for each_layer in layers { _ = log.insert(each_layer) }
  Borehole { name: "Hole", surface_cm, log }
}

// Two holes on level ground, 60 meters apart.
pub fn survey_of(left: [Layer], right: [Layer]) -> Survey { Survey(hole(left), hole(right), 60_00) }

pub fn link(left: Size, right: Size) -> Link { Link { left, right } }

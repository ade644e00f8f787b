// Surveys to start from. The logs are invented, in the manner of Istanbul's ground.
import ./rules/borehole { Borehole, Depth, Height, Layer, Log }
import ./rules/soil { Color, Firmness, Material, Soil }
import ./rules/survey { Survey }

pub table Example | label: Str {
  shore           | "Golden Horn shore"
  slope           | "Avcılar slope"
  valley          | "Ayamama valley"
}

pub fn Example.survey(self) -> Survey {
  match self {
    :shore => shore()
    :slope => slope()
    :valley => valley()
  }
}

pub fn blank() -> Survey { Survey(hole("BH-1", 0, []), hole("BH-2", 0, []), 50_00) }

fn shore() -> Survey {
  inland = hole("BH-1", 5_40, [
    (3_20, :fill, :brown, :soft),
    (5_60, :sandy_clay, :yellow, :stiff),
    (16_40, :clay, :blue_gray, :soft),
    (19_00, :gravelly_sand, :light_brown, :stiff),
    (21_30, :sandy_clay, :red_brown, :hard),
    (24_50, :weathered_rock, :brown, :stiff),
    (30_00, :graywacke, :dark_gray, :hard),
  ])
  quay = hole("BH-2", 2_10, [
    (3_90, :fill, :dark_brown, :soft),
    (5_30, :peat, :black, :very_soft),
    (9_60, :clay, :blue_gray, :soft),
    (12_30, :silty_sand, :beige, :soft),
    (16_80, :silty_clay, :blue_gray, :soft),
    (21_40, :gravel, :light_brown, :stiff),
    (24_20, :weathered_rock, :brown, :stiff),
    (29_00, :graywacke, :dark_gray, :hard),
  ])
  Survey(inland, quay, 80_00)
}

fn slope() -> Survey {
  crest = hole("AV-4", 62_00, [
    (1_10, :topsoil, :dark_brown, :soft),
    (6_50, :limestone, :white, :hard),
    (9_20, :marl, :beige, :stiff),
    (12_40, :limestone, :white, :hard),
    (24_00, :clay, :green, :stiff),
    (29_50, :sand, :yellow, :stiff),
    (38_00, :clay, :blue_gray, :hard),
  ])
  foot = hole("AV-7", 51_50, [
    (1_60, :topsoil, :dark_brown, :soft),
    (4_40, :sandy_clay, :light_brown, :soft),
    (13_80, :silty_clay, :green_gray, :stiff),
    (16_20, :sand, :yellow, :stiff),
    (18_10, :silt, :gray, :stiff),
    (21_00, :sand, :yellow, :stiff),
    (30_00, :clay, :blue_gray, :hard),
  ])
  Survey(crest, foot, 140_00)
}

fn valley() -> Survey {
  bank = hole("AY-1", 11_20, [
    (1_40, :fill, :gray, :soft),
    (4_00, :silty_clay, :brown, :firm),
    (5_20, :sand, :yellow, :soft),
    (8_30, :silty_clay, :brown, :firm),
    (9_40, :gravel, :gray, :stiff),
    (14_00, :marl, :green_gray, :hard),
  ])
  channel = hole("AY-2", 10_00, [
    (1_00, :topsoil, :dark_brown, :soft),
    (2_40, :silt, :light_brown, :soft),
    (6_80, :silty_sand, :yellow, :soft),
    (7_60, :peat, :black, :soft),
    (11_20, :gravelly_sand, :gray, :stiff),
    (15_00, :clay, :green, :hard),
  ])
  Survey(bank, channel, 45_00)
}

fn hole(name: Str, surface_cm: Height, layers: [(Depth, Soil, Color, Firmness)]) -> Borehole {
  var log = Log()
  for (base_cm, soil, color, firmness) in layers {
    _ = log.insert(Layer { base_cm, material: Material { soil, color, firmness } }) catch _ {
      panic("an example has two layers at one depth")
    }
  }

  Borehole { name, surface_cm, log }
}

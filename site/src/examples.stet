// Surveys to start from. The logs and speeds are invented, in the manner of Istanbul's ground.
import ./rules/borehole { Borehole, Depth, Height, Layer, Log, Speed }
import ./rules/soil { Color, Firmness, Material, Soil }
import ./rules/survey { Survey }

pub table Example | label: Str {
  shore           | "Golden Horn shore"
  slope           | "Avcılar slope"
  valley          | "Ayamama valley"
}

pub fn Example.survey(self) -> Survey {
  match self {
    :shore => shore()
    :slope => slope()
    :valley => valley()
  }
}

pub fn blank() -> Survey { Survey(hole("BH-1", 0, []), hole("BH-2", 0, []), 50_00) }

fn shore() -> Survey {
  inland = hole("BH-1", 5_40, [
    (3_20, :fill, :brown, :soft, 170),
    (5_60, :sandy_clay, :yellow, :stiff, 260),
    (16_40, :clay, :blue_gray, :soft, 150),
    (19_00, :gravelly_sand, :light_brown, :stiff, 380),
    (21_30, :sandy_clay, :red_brown, :hard, 430),
    (24_50, :weathered_rock, :brown, :stiff, 620),
    (30_00, :graywacke, :dark_gray, :hard, 1100),
  ])
  quay = hole("BH-2", 2_10, [
    (3_90, :fill, :dark_brown, :soft, 150),
    (5_30, :peat, :black, :very_soft, 60),
    (9_60, :clay, :blue_gray, :soft, 90),
    (12_30, :silty_sand, :beige, :soft, 150),
    (16_80, :silty_clay, :blue_gray, :soft, 120),
    (21_40, :gravel, :light_brown, :stiff, 400),
    (24_20, :weathered_rock, :brown, :stiff, 580),
    (29_00, :graywacke, :dark_gray, :hard, 1050),
  ])
  Survey(inland, quay, 80_00)
}

fn slope() -> Survey {
  crest = hole("AV-4", 62_00, [
    (1_10, :topsoil, :dark_brown, :soft, 160),
    (6_50, :limestone, :white, :hard, 780),
    (9_20, :marl, :beige, :stiff, 480),
    (12_40, :limestone, :white, :hard, 850),
    (24_00, :clay, :green, :stiff, 330),
    (29_50, :sand, :yellow, :stiff, 380),
    (38_00, :clay, :blue_gray, :hard, 460),
  ])
  foot = hole("AV-7", 51_50, [
    (1_60, :topsoil, :dark_brown, :soft, 140),
    (4_40, :sandy_clay, :light_brown, :soft, 170),
    (13_80, :silty_clay, :green_gray, :stiff, 260),
    (16_20, :sand, :yellow, :stiff, 320),
    (18_10, :silt, :gray, :stiff, 300),
    (21_00, :sand, :yellow, :stiff, 360),
    (30_00, :clay, :blue_gray, :hard, 440),
  ])
  Survey(crest, foot, 140_00)
}

fn valley() -> Survey {
  bank = hole("AY-1", 11_20, [
    (1_40, :fill, :gray, :soft, 190),
    (4_00, :silty_clay, :brown, :firm, 220),
    (5_20, :sand, :yellow, :soft, 200),
    (8_30, :silty_clay, :brown, :firm, 250),
    (9_40, :gravel, :gray, :stiff, 420),
    (14_00, :marl, :green_gray, :hard, 560),
  ])
  channel = hole("AY-2", 10_00, [
    (1_00, :topsoil, :dark_brown, :soft, 130),
    (2_40, :silt, :light_brown, :soft, 150),
    (6_80, :silty_sand, :yellow, :soft, 180),
    (7_60, :peat, :black, :soft, 90),
    (11_20, :gravelly_sand, :gray, :stiff, 300),
    (15_00, :clay, :green, :hard, 410),
  ])
  Survey(bank, channel, 45_00)
}

fn hole(
  name: Str,
  surface_cm: Height,
  layers: [(Depth, Soil, Color, Firmness, Speed)],
) -> Borehole {
  var log = Log()
  for (base_cm, soil, color, firmness, speed) in layers {
    material = Material { soil, color, firmness }
    _ = log.insert(Layer { base_cm, material, speed }) catch _ {
      panic("an example has two layers at one depth")
    }
  }

  Borehole { name, surface_cm, log }
}

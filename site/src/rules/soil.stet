// The words that a layer is described in.
import json { Json }

// Marl and limestone are carbonates. The clastic family is graywacke and what it weathers to.
pub type Family = surface | organic | sediment | carbonate | clastic

// The patterns that geologists draw soils and rocks with.
pub type Hatch =
  | rubble
  | roots
  | reeds
  | dashes
  | dashes_and_ticks
  | dashes_and_dots
  | ticks
  | ticks_and_dots
  | dots
  | dots_and_pebbles
  | pebbles
  | wavy_bricks
  | bricks
  | cracks
  | strata

// A grade places a soil within its family, from fine to coarse or from weak to strong. The closer
// two grades are, the more easily two people could give those names to the same bed.
pub table Soil   | label: Str       | family: Family | grade: Int | hatch: Hatch {
  fill           | "Fill"           | :surface       | 0          | :rubble
  topsoil        | "Topsoil"        | :surface       | 35         | :roots
  peat           | "Peat"           | :organic       | 0          | :reeds
  clay           | "Clay"           | :sediment      | 0          | :dashes
  silty_clay     | "Silty clay"     | :sediment      | 15         | :dashes_and_ticks
  sandy_clay     | "Sandy clay"     | :sediment      | 30         | :dashes_and_dots
  silt           | "Silt"           | :sediment      | 45         | :ticks
  silty_sand     | "Silty sand"     | :sediment      | 75         | :ticks_and_dots
  sand           | "Sand"           | :sediment      | 100        | :dots
  gravelly_sand  | "Gravelly sand"  | :sediment      | 125        | :dots_and_pebbles
  gravel         | "Gravel"         | :sediment      | 155        | :pebbles
  marl           | "Marl"           | :carbonate     | 0          | :wavy_bricks
  limestone      | "Limestone"      | :carbonate     | 35         | :bricks
  weathered_rock | "Weathered rock" | :clastic       | 0          | :cracks
  graywacke      | "Graywacke"      | :clastic       | 35         | :strata
}

// Lightness, redness and yellowness are roughly CIELAB's axes, along which equal steps look equally
// different. The paint is paler than the real soil, so that a hatch shows on it.
pub table Color | label: Str    | lightness: Int | redness: Int | yellowness: Int | paint: Literal {
  white         | "White"       | 90             | 0            | 6               | "#f3efe2"
  beige         | "Beige"       | 76             | 3            | 18              | "#e6d3ac"
  yellow        | "Yellow"      | 72             | 5            | 40              | "#ecca6e"
  light_brown   | "Light brown" | 60             | 9            | 26              | "#d3a972"
  brown         | "Brown"       | 45             | 11           | 22              | "#b58658"
  dark_brown    | "Dark brown"  | 30             | 8            | 14              | "#8e6c50"
  red_brown     | "Red-brown"   | 44             | 26           | 24              | "#c67c5c"
  green         | "Green"       | 54             | -18          | 18              | "#9db57c"
  green_gray    | "Green-gray"  | 56             | -8           | 8               | "#aab9a0"
  blue_gray     | "Blue-gray"   | 52             | -3           | -10             | "#96abbd"
  gray          | "Gray"        | 58             | 0            | 0               | "#b6b6b2"
  dark_gray     | "Dark gray"   | 38             | 0            | 0               | "#8b8e91"
  black         | "Black"       | 20             | 0            | 2               | "#6b6865"
}

// Logs call the same five steps by one set of words for clay, and by another for sand.
pub table Firmness | label: Str  | granular_label: Str {
  very_soft        | "Very soft" | "Very loose"
  soft             | "Soft"      | "Loose"
  firm             | "Firm"      | "Medium dense"
  stiff            | "Stiff"     | "Dense"
  hard             | "Hard"      | "Very dense"
}

pub data Material is Json { soil: Soil, color: Color, firmness: Firmness }

pub fn Soil.is_rock(self) -> Bool { self is :limestone | :weathered_rock | :graywacke }

// The word that a log would use for this soil at this firmness.
pub fn Soil.word_for(self, firmness: Firmness) -> Str {
  is_granular = self is :fill | :silty_sand | :sand | :gravelly_sand | :gravel
  if is_granular { firmness.granular_label } else { firmness.label }
}

pub fn Material.firmness_word(self) -> Str { @soil.word_for(@firmness) }

// Such as "Loose gray silty sand", in the order that logs use.
pub fn Material.description(self) -> Text {
  "{@firmness_word()} {@color.label.lower_ascii()} {@soil.label.lower_ascii()}"
}

expect Material { soil: :silty_sand, color: :gray, firmness: :soft }.description()
  == "Loose gray silty sand"

expect Material { soil: :clay, color: :blue_gray, firmness: :soft }.description()
  == "Soft blue-gray clay"

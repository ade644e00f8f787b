// Everything that the geologist has entered. The section is worked out from this, and never stored.
import json { Json }
import ./borehole { Borehole, Depth, Height, Layer, Log }
import ./decisions { Decisions, Link, Side }
import ./soil { Material }

pub const max_distance = 20_000_00

pub type Distance = Int where 1_00 <= it <= max_distance
pub type Percent = Int where 0 <= it <= 100

// This is over half, so that wedges from the two holes overlap and leave no void between them.
pub type Reach = Int where 55 <= it <= 95

pub data Settings is Json {
  least_match: Percent = 55,  // The score that a suggested connection has to reach.
  position_weight: Percent = 60,  // How much of its score a pair can lose for being out of line.
  reach: Reach = 70,  // How far an unmatched layer gets, as a percentage of the way across.
}

pub type Survey {
  pub readonly left: Borehole,
  pub readonly right: Borehole,
  pub readonly decisions: Decisions,
  pub distance_cm: Distance,
  pub settings: Settings,
}
  claim every pin in @decisions.pins {
    pin.left < @left.log.layers.size and pin.right < @right.log.layers.size
  }
  claim every cut in @decisions.cuts {
    cut.left < @left.log.layers.size and cut.right < @right.log.layers.size
  }

pub Survey is Json

pub fn Survey.new(take left: Borehole, take right: Borehole, distance_cm: Distance) -> Survey {
  Survey { left, right, decisions: Decisions(), distance_cm, settings: Settings {} }
}

pub fn Survey.hole(self, side: Side) -> read Borehole {
  if side == :left { @left } else { @right }
}

pub fn Survey.is_blank(self) -> Bool { @left.log.size() == 0 and @right.log.size() == 0 }

pub fn Survey.has_layers_of(self, link: Link) -> Bool {
  link.left < @left.log.size() and link.right < @right.log.size()
}

pub fn Survey.pin(edit self, link: Link) {
  require @has_layers_of(link)
  claim fails == (old @decisions.pins).any(pin => pin.crosses(link))
  claim fails or @decisions.pins.has(link)
  claim every pin in old @decisions.pins { @decisions.pins.has(pin) }

  @decisions.pin(link)
}

pub fn Survey.cut(edit self, link: Link) {
  require @has_layers_of(link)
  claim @decisions.cuts.has(link)
  claim every pin in old @decisions.pins { pin == link or @decisions.pins.has(pin) }

  @decisions.cut(link)
}

pub fn Survey.release(edit self, link: Link) {
  claim every pin in old @decisions.pins { pin == link or @decisions.pins.has(pin) }

  @decisions.release(link)
}

pub fn Survey.release_all(edit self) { @decisions = Decisions() }

pub fn Survey.rename(edit self, side: Side, name: Str) {
  if side == :left { @left.name = name } else { @right.name = name }
}

pub fn Survey.set_surface(edit self, side: Side, surface_cm: Height) {
  if side == :left { @left.surface_cm = surface_cm } else { @right.surface_cm = surface_cm }
}

// Whether the survey has a pin between the very layers that `pin` joined in an earlier version.
spec fn keeps_pin(now: Survey, earlier: Survey, pin: Link) -> Bool {
  any kept in now.decisions.pins {
    now.left.log.layers[kept.left] == earlier.left.log.layers[pin.left]
      and now.right.log.layers[kept.right] == earlier.right.log.layers[pin.right]
  }
}

pub fn Survey.add_layer(edit self, side: Side, layer: Layer) {
  claim every pin in old @decisions.pins { keeps_pin(self, old self, pin) }

  index = if side == :left { @left.log.insert(layer) } else { @right.log.insert(layer) }
  @decisions = @decisions.after_insert(side, index)
}

pub fn Survey.remove_layer(edit self, side: Side, index: Size) {
  require index < @hole(side).log.size()
  claim every pin in old @decisions.pins { pin.at(side) == index or keeps_pin(self, old self, pin) }

  if side == :left { @left.log.remove(index) } else { @right.log.remove(index) }
  @decisions = @decisions.after_remove(side, index)
}

pub fn Survey.move_base(edit self, side: Side, index: Size, base_cm: Depth) {
  claim @decisions == old @decisions

  edit log = if side == :left { @left.log } else { @right.log }
  log.move_base(index, base_cm)
}

pub fn Survey.describe(edit self, side: Side, index: Size, material: Material) {
  claim @decisions == old @decisions

  edit log = if side == :left { @left.log } else { @right.log }
  log.describe(index, material)
}

// The old log's pins and cuts go with it, since they can't be matched to the new one's layers.
pub fn Survey.replace_log(edit self, side: Side, take log: Log) {
  @decisions = Decisions()
  if side == :left { @left.log = log } else { @right.log = log }
}

// Everything that the geologist has entered. The section is worked out from this, and never stored.
import json { Json }
import ./borehole { Borehole, Depth, Height, Layer, Log, Speed, max_layers }
import ./decisions { Decisions, Link, Side }
import ./soil { Material }

pub const max_distance = 20_000_00

pub type Distance = Int where 1_00 <= it <= max_distance
pub type Percent = Int where 0 <= it <= 100

// This is over half, so that wedges from the two holes overlap and leave no void between them.
pub type Reach = Int where 55 <= it <= 95

// A layer that can be picked out in each hole, and connected however low the match.
pub type Landmark = | first_rock

pub data Settings is Json {
  least_match: Percent = 55,  // The score that a suggested connection has to reach.
  position_weight: Percent = 60,  // How much of its score a pair can lose for being out of line.
  reach: Reach = 70,  // How far an unmatched layer gets, as a percentage of the way across.
  always_join: Landmark? = none,  // Unlike a false, a none is left out of the saved file.
}

pub type Survey {
  pub readonly left: Borehole,
  pub readonly right: Borehole,
  pub readonly decisions: Decisions,
  pub distance_cm: Distance,
  pub settings: Settings,
}
  claim every pin in @decisions.pins {
    pin.left < @left.log.layers.size and pin.right < @right.log.layers.size
  }
  claim every cut in @decisions.cuts {
    cut.left < @left.log.layers.size and cut.right < @right.log.layers.size
  }

pub Survey is Json

pub fn Survey.new(take left: Borehole, take right: Borehole, distance_cm: Distance) -> Survey {
  Survey { left, right, decisions: Decisions(), distance_cm, settings: Settings {} }
}

pub fn Survey.hole(self, side: Side) -> read Borehole {
  if side == :left { @left } else { @right }
}

pub fn Survey.is_blank(self) -> Bool { @left.log.size() == 0 and @right.log.size() == 0 }

pub fn Survey.has_speeds(self) -> Bool {
  Side.all.any(side => @hole(side).log.layers.any(layer => layer.speed is not none))
}

// Whether two surveys differ in nothing but the order in which their pins and cuts were made.
pub fn Survey.is_same_as(self, other: Survey) -> Bool {
  claim result
    == (differs_only_in_decisions(self, other) and every link: Link {
      @decisions.pins.has(link) == other.decisions.pins.has(link)
        and @decisions.cuts.has(link) == other.decisions.cuts.has(link)
    })

  Survey { ..self, decisions: Decisions() } == Survey { ..other, decisions: Decisions() }
    and has_same_links(@decisions.pins, other.decisions.pins)
    and has_same_links(@decisions.cuts, other.decisions.cuts)
}

fn has_same_links(a: [Link], b: [Link]) -> Bool {
  a.all(link => b.has(link)) and b.all(link => a.has(link))
}

pub fn Survey.has_layers_of(self, link: Link) -> Bool {
  link.left < @left.log.size() and link.right < @right.log.size()
}

pub fn Survey.pin(edit self, link: Link) {
  require @has_layers_of(link)
  claim fails == (old @decisions.pins).any(pin => pin.crosses(link))
  claim if fails { identical(self, old self) } else { @decisions.pins.has(link) }
  claim differs_only_on(self, old self, link)

  @decisions.pin(link)
}

pub fn Survey.cut(edit self, link: Link) {
  require @has_layers_of(link)
  claim @decisions.cuts.has(link)
  claim differs_only_on(self, old self, link)

  @decisions.cut(link)
}

pub fn Survey.release(edit self, link: Link) {
  claim not @decisions.pins.has(link) and not @decisions.cuts.has(link)
  claim differs_only_on(self, old self, link)

  @decisions.release(link)
}

pub fn Survey.release_all(edit self) {
  claim @decisions.pins.is_empty() and @decisions.cuts.is_empty()
  claim differs_only_in_decisions(self, old self)

  @decisions = Decisions()
}

pub fn Survey.rename(edit self, side: Side, name: Str) {
  spec was = old @hole(side)
  claim @hole(side).name == name
  claim @hole(side).surface_cm == was.surface_cm and @hole(side).log == was.log
  claim differs_only_in_hole(self, old self, side) and @decisions == old @decisions

  if side == :left { @left.name = name } else { @right.name = name }
}

pub fn Survey.set_surface(edit self, side: Side, surface_cm: Height) {
  claim @hole(side) == Borehole { ..old @hole(side), surface_cm }
  claim differs_only_in_hole(self, old self, side) and @decisions == old @decisions

  if side == :left { @left.surface_cm = surface_cm } else { @right.surface_cm = surface_cm }
}

pub fn Survey.add_layer(edit self, side: Side, layer: Layer) {
  spec before = old @hole(side).log.layers
  claim fails == (before.size == max_layers or before.any(it => it.base_cm == layer.base_cm))
  claim if fails {
    identical(self, old self)
  } else {
    any index in 0..=before.size {
      @hole(side).log.layers == before[..index] + [layer] + before[index..]
    }
  }

  claim differs_only_in_log(self, old self, side)
  claim every pin in old @decisions.pins { keeps_pin(self, old self, pin) }
  claim every cut in old @decisions.cuts { keeps_cut(self, old self, cut) }
  claim decides_nothing_new(self, old self)

  index = if side == :left { @left.log.insert(layer) } else { @right.log.insert(layer) }
  @decisions = @decisions.after_insert(side, index)
}

pub fn Survey.remove_layer(edit self, side: Side, index: Size) {
  require index < @hole(side).log.size()
  spec before = old @hole(side).log.layers
  claim @hole(side).log.layers == before[..index] + before[index + 1..]
  claim differs_only_in_log(self, old self, side)
  claim every pin in old @decisions.pins { pin.at(side) == index or keeps_pin(self, old self, pin) }
  claim every cut in old @decisions.cuts { cut.at(side) == index or keeps_cut(self, old self, cut) }
  claim decides_nothing_new(self, old self)

  if side == :left { @left.log.remove(index) } else { @right.log.remove(index) }
  @decisions = @decisions.after_remove(side, index)
}

pub fn Survey.move_base(edit self, side: Side, index: Size, base_cm: Depth) {
  require index < @hole(side).log.size()
  spec before = old @hole(side).log.layers
  claim if fails {
    identical(self, old self)
  } else {
    @hole(side).log.layers == before.with_item_at(index, Layer { ..before[index], base_cm })
  }

  claim differs_only_in_log(self, old self, side) and @decisions == old @decisions

  edit log = if side == :left { @left.log } else { @right.log }
  log.move_base(index, base_cm)
}

pub fn Survey.describe(edit self, side: Side, index: Size, material: Material) {
  require index < @hole(side).log.size()
  spec before = old @hole(side).log.layers
  claim @hole(side).log.layers == before.with_item_at(index, Layer { ..before[index], material })
  claim differs_only_in_log(self, old self, side) and @decisions == old @decisions

  edit log = if side == :left { @left.log } else { @right.log }
  log.describe(index, material)
}

pub fn Survey.set_speed(edit self, side: Side, index: Size, speed: Speed?) {
  require index < @hole(side).log.size()
  spec before = old @hole(side).log.layers
  claim @hole(side).log.layers == before.with_item_at(index, Layer { ..before[index], speed })
  claim differs_only_in_log(self, old self, side) and @decisions == old @decisions

  edit log = if side == :left { @left.log } else { @right.log }
  log.set_speed(index, speed)
}

// The old log's pins and cuts go with it, since they can't be matched to the new one's layers.
pub fn Survey.replace_log(edit self, side: Side, take log: Log) {
  claim @hole(side).log == old log and differs_only_in_log(self, old self, side)
  claim @decisions.pins.is_empty() and @decisions.cuts.is_empty()

  @decisions = Decisions()
  if side == :left { @left.log = log } else { @right.log = log }
}

spec fn differs_only_in_decisions(now: Survey, earlier: Survey) -> Bool {
  now.left == earlier.left
    and now.right == earlier.right
    and now.distance_cm == earlier.distance_cm
    and now.settings == earlier.settings
}

// Nothing has changed but what's decided about one link, so every other pin and cut is kept.
spec fn differs_only_on(now: Survey, earlier: Survey, link: Link) -> Bool {
  differs_only_in_decisions(now, earlier) and every other: Link {
    if other != link {
      now.decisions.pins.has(other) == earlier.decisions.pins.has(other)
        and now.decisions.cuts.has(other) == earlier.decisions.cuts.has(other)
    }
  }
}

// This and the next say nothing of the pins and cuts, which move when a layer comes or goes.
spec fn differs_only_in_hole(now: Survey, earlier: Survey, side: Side) -> Bool {
  (if side == :left { now.right == earlier.right } else { now.left == earlier.left })
    and now.distance_cm == earlier.distance_cm
    and now.settings == earlier.settings
}

spec fn differs_only_in_log(now: Survey, earlier: Survey, side: Side) -> Bool {
  differs_only_in_hole(now, earlier, side)
    and now.hole(side).name == earlier.hole(side).name
    and now.hole(side).surface_cm == earlier.hole(side).surface_cm
}

// Whether the survey has a pin between the very layers that `pin` joined in an earlier version.
pub spec fn keeps_pin(now: Survey, earlier: Survey, pin: Link) -> Bool {
  any kept in now.decisions.pins { joins_same_layers(now, kept, earlier, pin) }
}

spec fn keeps_cut(now: Survey, earlier: Survey, cut: Link) -> Bool {
  any kept in now.decisions.cuts { joins_same_layers(now, kept, earlier, cut) }
}

// Every pin and cut was already there, between the same layers.
spec fn decides_nothing_new(now: Survey, earlier: Survey) -> Bool {
  (every pin in now.decisions.pins { keeps_pin(earlier, now, pin) })
    and every cut in now.decisions.cuts { keeps_cut(earlier, now, cut) }
}

// No two layers of a log have the same base, so equal layers are the same layer.
spec fn joins_same_layers(a: Survey, in_a: Link, b: Survey, in_b: Link) -> Bool {
  a.left.log.layers[in_a.left] == b.left.log.layers[in_b.left]
    and a.right.log.layers[in_a.right] == b.right.log.layers[in_b.right]
}

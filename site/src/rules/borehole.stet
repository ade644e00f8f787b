// One borehole's log. All lengths are in centimeters.
import json { Json }
import ./soil { Material }

// Suggesting connections takes too long for a page with many more layers than this.
pub const max_layers = 100
pub const max_depth = 2_000_00
pub const max_height = 9_000_00
pub const min_speed = 30
pub const max_speed = 4000

// A depth is measured down from the ground, and a height up from sea level.
pub type Depth = Int where 1 <= it <= max_depth
pub type Height = Int where -max_height <= it <= max_height

// The speed of a shear wave, in meters a second.
pub type Speed = Int where min_speed <= it <= max_speed

// A layer begins where the one above it ends, so a log has no gaps or overlaps.
pub data Layer { base_cm: Depth, material: Material, speed: Speed? = none }

pub type Log { pub readonly layers: List<Layer> }
  claim @layers.size <= max_layers
  // allow(slow-guard): A log has at most a hundred layers.
  claim every lower in 0..@layers.size {
    every upper in 0..lower { @layers[upper].base_cm < @layers[lower].base_cm }
  }

pub Log is Json

pub data Borehole is Json { name: Text, surface_cm: Height, log: Log }

pub type LogRefusal = full | depth_taken | not_below(top: Int) | not_above(next_base: Int)

pub fn Log.new() -> Log { Log { layers: [] } }

pub fn Log.size(self) -> Size { @layers.size }

pub fn Log.top(self, index: Size) -> Int {
  if index == 0 { 0 } else { @layers[index - 1].base_cm }
}

pub fn Log.base(self, index: Size) -> Int { @layers[index].base_cm }

pub fn Log.thickness(self, index: Size) -> Int {
  claim result > 0
  claim result == @layers[index].base_cm - (if index > 0 { @layers[index - 1].base_cm } else { 0 })

  @base(index) - @top(index)
}

pub fn Log.material(self, index: Size) -> Material { @layers[index].material }

pub fn Log.speed(self, index: Size) -> Speed? { @layers[index].speed }

// How deep the hole was drilled.
pub fn Log.depth(self) -> Int { @top(@layers.size) }

// Puts a layer where its base belongs, and returns its position. If that's inside another layer,
// the new one takes the upper part.
pub fn Log.insert(edit self, layer: Layer) -> Size {
  spec before = old @layers
  claim fails == (before.size == max_layers or before.any(it => it.base_cm == layer.base_cm))
  claim if fails {
    identical(self, old self)
  } else {
    result <= before.size and @layers == before[..result] + [layer] + before[result..]
  }

  if @layers.size == max_layers { fail LogRefusal.full }
  if @layers.any(it => it.base_cm == layer.base_cm) { fail LogRefusal.depth_taken }
  index = @layers.find_where(it => it.base_cm > layer.base_cm) else @layers.size
  @layers.insert(index, layer)
  index
}

// The other layers keep their bases, so the one below grows up into the gap.
pub fn Log.remove(edit self, index: Size) {
  require index < @layers.size
  claim @layers == (old @layers)[..index] + (old @layers)[index + 1..]

  _ = @layers.remove(index)
}

// A base can move only between its neighbors, so that the layers keep their order.
pub fn Log.move_base(edit self, index: Size, base_cm: Depth) {
  require index < @layers.size
  spec before = old @layers
  claim succeeds == every i in 0..before.size {
    (if i < index { before[i].base_cm < base_cm })
      and (if i > index { base_cm < before[i].base_cm })
  }

  claim if fails {
    identical(self, old self)
  } else {
    @layers == before.with_item_at(index, Layer { ..before[index], base_cm })
  }

  if base_cm <= @top(index) { fail LogRefusal.not_below(@top(index)) }
  if @layers.get(index + 1) is some(next) and base_cm >= next.base_cm {
    fail LogRefusal.not_above(next.base_cm)
  }

  @layers[index].base_cm = base_cm
}

pub fn Log.describe(edit self, index: Size, material: Material) {
  require index < @layers.size
  spec before = old @layers
  claim @layers == before.with_item_at(index, Layer { ..before[index], material })

  @layers[index].material = material
}

pub fn Log.set_speed(edit self, index: Size, speed: Speed?) {
  require index < @layers.size
  spec before = old @layers
  claim @layers == before.with_item_at(index, Layer { ..before[index], speed })

  @layers[index].speed = speed
}

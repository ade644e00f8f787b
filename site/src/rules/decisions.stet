// What the geologist has decided about connections.
import json { Json }

pub type Side = left | right

pub fn Side.other(self) -> Side {
  if self == :left { :right } else { :left }
}

// A connection between two layers, each given by its position in its log. A layer that splits is in
// several links.
pub data Link is Json { left: Size, right: Size }

pub fn Link.at(self, side: Side) -> Size {
  if side == :left { @left } else { @right }
}

// Two links cross if each is above the other in one of the holes. Sharing a layer isn't crossing.
pub fn Link.crosses(self, other: Link) -> Bool {
  claim result == ((@left - other.left) * (@right - other.right) < 0)

  (@left < other.left and @right > other.right) or (@left > other.left and @right < other.right)
}

// A pinned link is in every suggestion, and a cut one is in none.
pub type Decisions { pub readonly pins: List<Link>, pub readonly cuts: List<Link> }
  // allow(slow-guard): Each pin and cut is made by hand, so there are few.
  claim every a in @pins {
    every b in @pins { not a.crosses(b) }
  }
  // allow(slow-guard): As above.
  claim every pin in @pins { not @cuts.has(pin) }
  claim has_no_repeat(@pins) and has_no_repeat(@cuts)

spec fn has_no_repeat(links: [Link]) -> Bool {
  every later in 0..links.size {
    every earlier in 0..later { links[earlier] != links[later] }
  }
}

// Decisions as a file or the browser has them, where a link may have been written twice.
pub data Written is Json { pins: List<Link>, cuts: List<Link> }

pub Decisions is StandIn {
  fn stand_in(self) -> Written { Written { pins: @pins, cuts: @cuts } }

  fn from_stand_in(take written: Written) -> Decisions? { written.decisions() }
}

// This is none if two pins cross, or a link is both pinned and cut.
fn Written.decisions(self) -> Decisions? {
  claim (result is none) == any pin in @pins {
    @cuts.has(pin) or any other in @pins { pin.crosses(other) }
  }

  claim if result is some(kept) {
    every link: Link {
      kept.pins.has(link) == @pins.has(link) and kept.cuts.has(link) == @cuts.has(link)
    }
  }

  (pins, cuts) = (once_each(@pins), once_each(@cuts))
  if pins.any(pin => cuts.has(pin) or pins.any(other => pin.crosses(other))) { return none }
  Decisions { pins, cuts }
}

fn once_each(links: [Link]) -> List<Link> {
  claim has_no_repeat(result) and every link: Link { result.has(link) == links.has(link) }

  Set.of(links).keys()
}

pub data CrossesPin { pin: Link }

pub fn Decisions.new() -> Decisions { Decisions { pins: [], cuts: [] } }

pub fn Decisions.pin_crossed_by(self, link: Link) -> Link? {
  @pins.first_where(pin => pin.crosses(link))
}

// An earlier pin is never given up for a later one.
pub fn Decisions.pin(edit self, link: Link) {
  claim fails == (old @pins).any(pin => pin.crosses(link))
  claim if fails { identical(self, old self) }
  claim if succeeds {
    every other: Link {
      @pins.has(other) == (other == link or (old @pins).has(other))
        and @cuts.has(other) == (other != link and (old @cuts).has(other))
    }
  }

  if @pin_crossed_by(link) is some(pin) { fail CrossesPin { pin } }
  @release(link)
  @pins.push(link)
}

pub fn Decisions.cut(edit self, link: Link) {
  claim every other: Link {
    @cuts.has(other) == (other == link or (old @cuts).has(other))
      and @pins.has(other) == (other != link and (old @pins).has(other))
  }

  @release(link)
  @cuts.push(link)
}

// Leaves a link for the suggestions to decide.
pub fn Decisions.release(edit self, link: Link) {
  claim every other: Link {
    @pins.has(other) == (other != link and (old @pins).has(other))
      and @cuts.has(other) == (other != link and (old @cuts).has(other))
  }

  @pins.retain(pin => pin != link)
  @cuts.retain(cut => cut != link)
}

// Where a link is once a layer has been inserted at `index`.
pub fn Link.after_insert(self, side: Side, index: Size) -> Link {
  if @at(side) < index { self } else { @with_layer(side, @at(side) + 1) }
}

// Where a link is once the layer at `index`, which isn't one of its own, has been removed.
pub fn Link.after_remove(self, side: Side, index: Size) -> Link {
  if @at(side) <= index { self } else { @with_layer(side, @at(side) - 1) }
}

fn Link.with_layer(self, side: Side, index: Size) -> Link {
  if side == :left { Link { ..self, left: index } } else { Link { ..self, right: index } }
}

pub fn Decisions.after_insert(self, side: Side, index: Size) -> Decisions {
  Decisions {
    pins: @pins.map(link => link.after_insert(side, index)),
    cuts: @cuts.map(link => link.after_insert(side, index)),
  }
}

// The removed layer takes its own pins and cuts with it.
pub fn Decisions.after_remove(self, side: Side, index: Size) -> Decisions {
  Decisions {
    pins: links_after_remove(@pins, side, index),
    cuts: links_after_remove(@cuts, side, index),
  }
}

fn links_after_remove(links: [Link], side: Side, index: Size) -> List<Link> {
  links.filter(link => link.at(side) != index).map(link => link.after_remove(side, index))
}

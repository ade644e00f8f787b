import random { Rng }
import test_tabs { BrowserTab, css, open_tab }
import ./pages {
  Bases, bases_of, click_layer, inspector_button, lens_survey, open_with, stored, stored_pins,
  verdict,
}
import ./rules/helpers { plain_survey }

with test_tabs

type Step =
  | press_pin
  | press_cut
  | add_layer
  | remove_layer
  | describe
  | set_surface
  | slide
  | reload

// Chooses a layer in each hole, and returns their bases.
fn choose(tab: BrowserTab, edit rng: Rng) -> Bases {
  now = stored(tab)
  link = Link { left: rng.below(now.left.log.size()), right: rng.below(now.right.log.size()) }
  tab.type("Layer in A", "{link.left}")
  tab.type("Layer in B", "{link.right}")
  bases_of(now, link)
}

// Takes a step on the page, and does to `pins` what README.md says that it does.
fn take_step(tab: BrowserTab, step: Step, edit pins: List<Bases>, edit rng: Rng) {
  side = Side.all[rng.below(2)]
  log = stored(tab).hole(side).log
  index = rng.below(log.size())
  tab.click(if side == :left { "Log A" } else { "Log B" })
  match step {
    :press_pin => {
      pair = choose(tab, edit rng)
      is_crossing = pins.any(pin => (pin.0 - pair.0) * (pin.1 - pair.1) < 0)
      expect tab.is_disabled(inspector_button("pin")) == is_crossing
      if is_crossing { return }
      tab.click(inspector_button("pin"))
      if pins.has(pair) { pins.retain(pin => pin != pair) } else { pins.push(pair) }
    }
    :press_cut => {
      pair = choose(tab, edit rng)
      tab.click(inspector_button("cut"))
      pins.retain(pin => pin != pair)
    }
    :add_layer => {
      tab.type("Base (m)", "{rng.below(12)}")
      tab.click("Add layer")
    }
    :remove_layer => if log.size() > 1 {
      tab.click("Remove layer {index + 1}")
      pins.retain(pin => (if side == :left { pin.0 } else { pin.1 }) != log.base(index))
    }
    :describe => tab.type("Soil of layer {index + 1}", "Peat")
    :set_surface => {
      tab.type("Surface height (m)", "{rng.below(80)}")
      tab.press("enter")
    }
    :slide => {
      tab.click("Connections")
      tab.type("Least match to suggest", "{rng.below(101)}")
    }
    :reload => tab.reload()
  }
}

// A page is slow to open, so this has a few long sessions in place of many generated ones.
test "two tabs that take turns keep just the pins that a plain list does" {
  set_time_limit(120s)
  var rng = random.new(each(1, 2, 3)), pins = List<Bases>()
  tabs = [open_with(lens_survey()), open_tab("/")]
  for turn in 0..60 {
    step = if turn % 2 == 0 { Step.press_pin } else { Step.all[rng.below(Step.all.size)] }
    take_step(tabs[rng.below(2)], step, edit pins, edit rng)
    expect stored_pins(tabs[0]).sorted() == pins.sorted()
    expect tabs.all(tab => tab.count(css(".pin-mark")) == pins.size)
  }
}

test "a second press on Pin releases that pin, and no other" {
  var start = lens_survey()
  start.pin(Link { left: 0, right: 0 })
  start.pin(Link { left: 2, right: 0 })
  tab = open_with(start)
  click_layer(tab, "left", 3)
  click_layer(tab, "right", 1)
  tab.click(inspector_button("pin"))
  expect verdict(tab) == "88% match, Suggested"
  expect stored(tab).decisions.pins == [Link { left: 0, right: 0 }]
}

// The tick is the oldest of 201 steps.
test "Undo keeps 200 steps" {
  set_time_limit(120s)
  tab = open_with(plain_survey())
  tab.click("Join the first rock")
  for _ in 0..100 {
    for key in ["left", "right"] { tab.press_in("Least match to suggest", key) }
  }

  for _ in 0..200 {
    expect tab.is_enabled("Undo")
    tab.click("Undo")
  }

  expect tab.is_disabled("Undo") and tab.value("Least match to suggest") == "55"
  expect tab.is_checked("Join the first rock")
}

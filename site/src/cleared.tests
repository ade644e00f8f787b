// The browser's data is cleared while the page is open.
import json
import random
import test_tabs { BrowserTab, css, open_tab, role, wait }
import ./examples { Example }
import ./pages { move_to, open_with, save, verdict }
import ./rules/helpers { joining_first_rock, link, slab_over_graywacke }
import ./rules/survey { Survey }

with test_tabs

const message =
  "This browser no longer keeps this section. Save it to a file, or change it to keep it again."

fn clear_data(tab: BrowserTab) {
  for key in tab.stored_keys(:local) { tab.store(:local, key, none) }
}

fn pinned_and_cleared() -> BrowserTab {
  tab = open_with(joining_first_rock(slab_over_graywacke()))
  tab.type("Layer in A", "3")
  tab.type("Layer in B", "1")
  tab.click(css(".inspector .pin"))
  clear_data(tab)
  tab
}

test "an open tab keeps its logs and its pin, to save or to change" {
  tab = pinned_and_cleared()
  expect tab.count(css(".layer")) == 6 and tab.count(css(".pin-mark")) == 1
  var pinned = joining_first_rock(slab_over_graywacke())
  pinned.pin(link(3, 1))
  expect save(tab, "Logs and pins, to open again").1 == json.encode(pinned)
  expect tab.texts(role(:alert)) == [message] and tab.stored_keys(:local) == []

  tab.click("Undo")
  expect tab.count(css(".pin-mark")) == 0 and tab.texts(role(:alert)) == []
  tab.reload()
  expect tab.is_visible("Log A") and tab.count(css(".layer")) == 6
}

test "a reload straight after the clearing gives the example" {
  tab = pinned_and_cleared()
  tab.reload()
  expect tab.is_visible("Log BH-1") and tab.texts(role(:alert)) == []
}

type Step = clear | pin | cut | slide | undo | redo | reload

// What a tab should have. Undo goes back through `past`, and Redo on through `future`.
type Sitting {
  tab: BrowserTab,
  survey: Survey,
  past: List<Survey> = [],
  future: List<Survey> = [],
  has_message: Bool = false,
}

type Model { sittings: List<Sitting>, stored: Survey? = none }

fn Model.take_step(edit self, step: Step, index: Size) {
  Sitting { tab, survey: was, .. } = copy @sittings[index]
  match step {
    :clear => {
      clear_data(tab)
      if @stored.take() is none { return }
      for edit sitting in @sittings { sitting.has_message = true }
    }
    :reload => {
      tab.reload()
      @sittings[index] = Sitting { tab, survey: @stored else Example.shore.survey() }
    }
    :undo => if @sittings[index].past.pop() is some(next) {
      tab.click("Undo")
      @sittings[index].future.push(was)
      @store(next, index)
    }
    :redo => if @sittings[index].future.pop() is some(next) {
      tab.click("Redo")
      @sittings[index].past.push(was)
      @store(next, index)
    }
    :pin | :cut | :slide => {
      @sittings[index].past.push(was)
      @sittings[index].future = []
      @store(changed(tab, was, step), index)
    }
  }
}

// Makes the change on the page too. The first row of the list is the two holes' first layers.
fn changed(tab: BrowserTab, take survey: Survey, step: Step) -> Survey {
  if step == :slide {
    survey.settings.reach = if survey.settings.reach == 70 { 80 } else { 70 }
    tab.type("Reach of tapering layers", "{survey.settings.reach}")
    return survey
  }

  tab.click(css(".connections tbody tr:first-child .{step.name}"))
  first = link(0, 0)
  match step {
    :pin if not survey.decisions.pins.has(first) => survey.pin(first)
    :cut if not survey.decisions.cuts.has(first) => survey.cut(first)
    else => survey.release(first)
  }

  survey
}

fn Model.store(edit self, survey: Survey, writer: Size) {
  @stored = survey
  for index, edit sitting in @sittings {
    (sitting.survey, sitting.has_message) = (survey, false)
    if index != writer { (sitting.past, sitting.future) = ([], []) }
  }
}

fn Model.check(self) {
  for sitting in @sittings {
    tab = sitting.tab

    // A browser holds back downloads that come too fast.
    wait(1s)
    expect save(tab, "Logs and pins, to open again").1 == json.encode(sitting.survey)
    expect tab.is_visible(message) == sitting.has_message
    expect tab.is_disabled("Undo") == sitting.past.is_empty()
    expect tab.is_disabled("Redo") == sitting.future.is_empty()
    expect tab.stored(:local, "survey") == @stored.map(survey => json.encode(survey))
    expect tab.stored_keys(:local).is_empty() == (@stored is none)
  }
}

// These often come back to the example, which is also what stands in when nothing is stored.
test "two tabs keep their sections and histories, whenever the data is cleared" {
  set_time_limit(480s)
  var rng = random.new(each(1, 2, 3))
  var model = Model {
    sittings: List.filled_by(2, _ => Sitting {
      tab: open_tab("/"),
      survey: Example.shore.survey(),
    }),
  }

  for turn in 0..70 {
    model.take_step(Step.all[rng.below(Step.all.size)], turn / 10 % 2)
    model.check()
  }
}

test "a section that another tab stores takes over, even the one that's open or the example" {
  tab = pinned_and_cleared()
  (_, same) = save(tab, "Logs and pins, to open again")
  text = each(same, json.encode(Example.shore.survey()), json.encode(slab_over_graywacke()))
  tab.store(:local, "survey", text)
  expect tab.texts(role(:alert)) == [] and tab.is_disabled("Undo")
  expect save(tab, "Logs and pins, to open again").1 == text
}

test "a tab that was hidden through the clearing keeps its section too" {
  tab = open_with(slab_over_graywacke())
  tab.hide()
  clear_data(tab)
  tab.show()
  expect tab.texts(role(:alert)) == [message] and tab.count(css(".layer")) == 6
}

test "looking round, or an entry that's refused, stores nothing" {
  tab = pinned_and_cleared()
  expect verdict(tab).ends_with("Pinned")
  move_to(tab, 80_00)
  tab.click("Log A")
  tab.type("Speed of layer 1", "fast")
  tab.click("Connections")
  tab.hide()
  tab.show()
  wait(1m)
  expect tab.is_visible(message) and tab.stored_keys(:local) == []
}

test "the message stays until a change has really been stored" {
  tab = pinned_and_cleared()
  tab.set_storage_full(true)
  tab.click("Undo")
  expect tab.is_visible(message) and tab.count(css(".pin-mark")) == 0
  tab.set_storage_full(false)
  tab.click("Redo")
  expect not tab.is_visible(message) and tab.stored(:local, "survey") is not none
}

test "a tab whose last change couldn't be stored keeps that too" {
  tab = open_with(slab_over_graywacke())
  tab.set_storage_full(true)
  tab.click("Join the first rock")
  clear_data(tab)
  expect tab.is_visible(message) and tab.is_checked("Join the first rock")
}

test "the message is in view at the foot of a phone's page" {
  tab = open_with(slab_over_graywacke())
  tab.resize(360, 740)
  tab.click("Join the first rock")
  clear_data(tab)
  expect tab.bounding_box(css("h1")).y < 0.0 and tab.bounding_box(role(:alert)).y >= 0.0
}

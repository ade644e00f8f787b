// The sliders, Release all, and the box that joins the first rock.
import test_tabs { BrowserTab, css, open_tab }
import ../examples { Example }
import ../pages {
  choose_new, decide, lengths, lens_survey, move_to, open, open_with, rows, save, shaking_at,
}
import ../rules/helpers {
  a_to_b, buried_valley, graywacke, joining_first_rock, layer, limestone, link, soft_clay,
  survey_of, weathered,
}

with test_tabs

test "each movement of a slider is one step to undo" {
  tab = open_with(lens_survey())
  tab.type("Reach of tapering layers", "90")
  expect (tab.attribute(css(".wedge .outline"), "points") else "").contains(" 703.0,")
  tab.type("Weight of position", "10")
  tab.click("Undo")
  expect tab.value("Weight of position") == "60" and tab.value("Reach of tapering layers") == "90"
  tab.click("Undo")
  expect tab.value("Reach of tapering layers") == "70" and tab.is_disabled("Undo")
}

test "a slider that's dragged through several values is undone at once" {
  tab = open_with(lens_survey())
  slider = "Least match to suggest"
  width = tab.bounding_box(slider).width
  tab.point_at(slider, 0.55 * width, 8.0)
  tab.pointer_down()
  for share in [0.7, 0.8, 1.0] { tab.point_at(slider, share * width, 8.0) }
  expect tab.texts(css(".score-mark")) == ["100%"]
  tab.pointer_up()
  tab.click("Undo")
  expect tab.value(slider) == "55" and tab.is_disabled("Undo")
}

test "the weight of position decides whether a bed that's far out of line is connected" {
  tab = open_with(
    survey_of(
      [layer(100, :sand), layer(2000, :peat)],
      [layer(1900, :graywacke), layer(2000, :sand)],
    )
  )

  expect tab.count(css(".match")) == 0
  tab.type("Weight of position", "30")
  expect tab.texts(css(".match")) == ["70%"]
}

test "a pin survives the strictest suggestion, and a cut the most eager" {
  tab = open_with(lens_survey())
  decide(tab, 1, "pin")
  decide(tab, 4, "cut")
  expect tab.texts(css(".tally")) == ["1 pin and 1 cut, which every suggestion keeps."]
  tab.type("Least match to suggest", "100")
  expect tab.count(css(".pin-mark")) == 1 and tab.count(css(".score-mark")) == 0
  tab.type("Least match to suggest", "0")
  expect tab.count(css(".pin-mark")) == 1 and not tab.texts(css(".score-mark")).has("100%")
  tab.click("Release all")
  expect tab.count(css(".pin-mark")) == 0 and tab.texts(css(".score-mark")).has("100%")
}

const box = "Join the first rock"

fn toggle_box(tab: BrowserTab) {
  tab.click("Connections")
  tab.click(box)
}

// Each row of the list of beds, as in "Clay | Clay | 100%" or "Graywacke | tapers out".
fn beds(tab: BrowserTab) -> List<Text> {
  tab.click("Connections")
  List.filled_by(tab.count(css(".connections tbody tr")), row => {
    tab.texts(css(".connections tbody tr:nth-child({row + 1}) :is(.soil, em, .match)")).join(" | ")
  })
}

fn reason(tab: BrowserTab) -> List<Text> {
  tab.click("Connections")
  tab.texts(css(".first-rock p"))
}

fn rock_halfway(tab: BrowserTab) -> List<Text> {
  move_to(tab, 50_00)
  lengths(tab)[2..].list()
}

const clays = "Clay | Clay | 100%"
const parted: List<Text> = [clays, "Graywacke | tapers out", "tapers out | Graywacke"]
const joined: List<Text> = [clays, "Graywacke | Graywacke | 40%"]

test "the box joins two wedges of one rock across a buried valley, and makes no pin" {
  tab = open_with(buried_valley())
  expect not tab.is_checked(box) and beds(tab) == parted
  expect rock_halfway(tab)[1] == "Tapering from A, logged at 4.00 m"
  expect tab.count(css(".column tbody tr")) == 3

  toggle_box(tab)
  expect beds(tab) == joined and reason(tab) == []
  expect tab.texts(css(".score-mark")) == ["100%", "40%"] and tab.count(css(".pin-mark")) == 0
  expect tab.texts(css(".tally")) == ["0 pins and 0 cuts, which every suggestion keeps."]
  expect rock_halfway(tab) == ["16.00 m"] and shaking_at(tab, 50_00)[0] == "308 m/s"
  expect rows(tab, "column", 3)
    == ["Soft gray clay as in A | 0.00 | 16.00", "Hard dark gray graywacke as in A | 16.00 | 22.00"]

  tab.click("Connections")
  tab.type("Least match to suggest", "100")
  expect beds(tab) == joined
}

test "only the shallowest rocks are joined" {
  tab = open_with(
    a_to_b(
      [soft_clay(4_00), weathered(6_00), graywacke(10_00)],
      [soft_clay(28_00), weathered(30_00), graywacke(34_00)],
    )
  )

  toggle_box(tab)
  expect beds(tab) == [
    clays,
    "Weathered rock | Weathered rock | 40%",
    "Graywacke | tapers out",
    "tapers out | Graywacke",
  ]
  expect rock_halfway(tab) == ["16.00 m"]
}

test "rocks that have nothing in common are joined, and a correction changes their match" {
  tab = open_with(a_to_b([soft_clay(4_00), limestone(10_00)], [soft_clay(6_00), graywacke(10_00)]))
  toggle_box(tab)
  expect beds(tab) == [clays, "Limestone | Graywacke | 0%"] and rock_halfway(tab) == ["5.00 m"]
  tab.click("Log A")
  tab.type("Soil of layer 2", "Graywacke")
  tab.type("Color of layer 2", "Dark gray")
  for _ in 0..2 {
    expect beds(tab) == [clays, "Graywacke | Graywacke | 100%"]
    toggle_box(tab)
  }
}

test "the join moves when the first rock is removed" {
  tab = open_with(
    a_to_b(
      [soft_clay(2_00), weathered(4_00), graywacke(10_00)],
      [soft_clay(28_00), graywacke(34_00)],
    )
  )

  toggle_box(tab)
  expect beds(tab) == [clays, "Weathered rock | Graywacke | 22%", "Graywacke | tapers out"]
  tab.click("Log A")
  tab.click("Remove layer 2")
  expect beds(tab) == joined
}

test "a line under the ticked box says which hole has no rock" {
  tab = open_with(joining_first_rock(buried_valley()))
  tab.click("Log B")
  tab.type("Soil of layer 2", "Marl")
  expect beds(tab) == [clays, "tapers out | Marl", "Graywacke | tapers out"]
  expect reason(tab) == ["B has no rock."]
  tab.click("Log A")
  tab.type("Soil of layer 2", "Marl")
  expect reason(tab) == ["Neither hole has rock."]
  toggle_box(tab)
  expect reason(tab) == []
  toggle_box(tab)
  tab.click("Log B")
  tab.type("Soil of layer 2", "Limestone")
  expect reason(tab) == ["A has no rock."]
}

test "a cut parts the first rocks until it's taken back, and the line says so" {
  tab = open_with(joining_first_rock(buried_valley()))
  cut = css(".connections tbody tr:nth-child(2) .cut")
  tab.click(cut)
  expect tab.count(css(".wedge")) == 2 and tab.is_checked(box)
  expect reason(tab) == ["You cut the connection between the first rocks."]
  tab.click(cut)
  expect beds(tab) == joined and reason(tab) == []
}

test "a pin that the join would cross is kept, and the line names it" {
  var survey = a_to_b([graywacke(2_00), soft_clay(10_00)], [soft_clay(10_00), graywacke(12_00)])
  survey.pin(link(1, 0))
  tab = open_with(survey)
  toggle_box(tab)
  expect beds(tab) == ["Graywacke | tapers out", clays, "tapers out | Graywacke"]
  expect reason(tab) == [
    "Joining the first rocks would cross your pin from clay (2.00–10.00 m) to clay (0.00–10.00 m).",
  ]
  tab.click("Release all")
  expect beds(tab) == ["tapers out | Clay", "Graywacke | Graywacke | 58%", "Clay | tapers out"]
  expect reason(tab) == []
}

fn answers(tab: BrowserTab) -> List<Text> {
  var all: List<Text> = [beds(tab).join("\n"), tab.texts(css(".settings"))[0]]
  for item in ["Drawing, as SVG", "Column, as CSV", "Vs30 along the section, as CSV"] {
    all.push(save(tab, item).1)
  }

  all + [tab.stored(:local, "survey") else panic("nothing is stored")]
}

test "unticking the box brings back every answer, and the very same save" {
  tab = open_with(buried_valley())
  before = answers(tab)
  toggle_box(tab)
  toggle_box(tab)
  expect answers(tab) == before
}

test "the box is asked about, undone and saved like the other settings" {
  tab = open_with(buried_valley())
  _ = save(tab, "Logs and pins, to open again")
  toggle_box(tab)
  choose_new(tab, "Two empty holes")
  tab.click("Cancel")
  tab.click("Undo")
  expect not tab.is_checked(box) and beds(tab) == parted and tab.is_disabled("Undo")
  tab.click("Redo")
  tab.reload()
  expect tab.is_checked(box) and beds(tab) == joined

  (name, text) = save(tab, "Logs and pins, to open again")
  other = open_tab("/", browser: "colleague")
  open(other, name, text)
  expect other.is_checked(box) and beds(other) == joined
}

test "a tick is its own step for the Undo key, and shows in another tab" {
  tab = open_with(buried_valley())
  other = open_tab("/")
  tab.type("Reach of tapering layers", "90")
  tab.click(box)
  expect other.is_checked(box) and beds(other) == joined
  tab.press("control+z")
  expect not tab.is_checked(box) and not other.is_checked(box)
  expect tab.value("Reach of tapering layers") == "90"
}

test "a file or a save from before there was a box opens unticked" {
  text = [
    `{"left":{"name":"A","surface_cm":0,"log":{"layers":[{"base_cm":400,CLAY},{"base_cm":1000,ROCK}]}},`,
    `"right":{"name":"B","surface_cm":0,"log":{"layers":[{"base_cm":2800,CLAY},{"base_cm":3400,ROCK}]}},`,
    `"decisions":{"pins":[],"cuts":[]},`,
    `"distance_cm":10000,"settings":{"least_match":55,"position_weight":60,"reach":70}}`,
  ].join("")
    .replace("CLAY", `"material":{"soil":"clay","color":"gray","firmness":"soft"}`)
    .replace("ROCK", `"material":{"soil":"graywacke","color":"dark_gray","firmness":"hard"}`)
  tab = open_with(joining_first_rock(buried_valley()))
  if each(true, false) {
    open(tab, "section.json", text)
    tab.click("Replace")
  } else {
    tab.store(:local, "survey", text)
    tab.reload()
  }

  expect not tab.is_checked(box) and beds(tab) == parted
}

test "every example, and two empty holes, start unticked" {
  tab = open_tab("/")
  for item in Example.all.map(example => "Example: {example.label}") + ["Two empty holes"] {
    toggle_box(tab)
    choose_new(tab, item)
    tab.click("Replace")
    tab.click("Connections")
    expect not tab.is_checked(box)
  }
}

// The note on a class that's stiffer than at both holes, in the Column tab and the Vs30 CSV.
import test_tabs { BrowserTab }
import ../pages { open_with, shaking_at, vs30_rows }
import ../rules/borehole { Depth }
import ../rules/helpers {
  a_to_b, graywacke, layer, limestone, link, slab_over_graywacke, soft_clay, tied_wedges,
}
import ../rules/survey { Survey }

with test_tabs

const note = "Stiffer class than both holes"

fn sand_beside_rock(depth_cm: Depth) -> Survey {
  a_to_b(
    [
      soft_clay(4_00, 140),
      layer(6_00, :gravel, :gray, :stiff, 420),
      layer(depth_cm, :sand, :yellow, :stiff, 320),
    ],
    [soft_clay(10_00, 140), graywacke(depth_cm, 1000)],
  )
}

fn noted_meters(tab: BrowserTab) -> List<Int> {
  rows = vs30_rows(tab)
  from_to(0, 100).filter(meter => rows[meter].contains(note))
}

fn from_to(first: Size, last: Size) -> List<Int> {
  List.filled_by(last - first + 1, it => first + it)
}

test "ZC between two ZD holes has the note" {
  tab = open_with(sand_beside_rock(30_00))
  expect shaking_at(tab, 0) == ["277 m/s", "ZD"] and shaking_at(tab, 100_00) == ["328 m/s", "ZD"]
  expect shaking_at(tab, 70_00) == ["373 m/s", note, "ZC"]
  expect vs30_rows(tab)[70] == "70.00,373,ZC,{note}" and noted_meters(tab) == from_to(67, 77)
}

test "the note follows any other" {
  tab = open_with(sand_beside_rock(25_00))
  expect shaking_at(tab, 70_00) == ["373 m/s", "Assumed below 25.00 m", note, "ZC"]
  expect vs30_rows(tab)[70] == "70.00,373,ZC,Assumed below 25.00 m. {note}"
}

test "joining a slab to the graywacke brings the note" {
  tab = open_with(slab_over_graywacke())
  expect noted_meters(tab) == []
  tab.click("Join the first rock")
  expect shaking_at(tab, 0)[1] == "ZE" and shaking_at(tab, 100_00)[1] == "ZE"
  expect shaking_at(tab, 80_00) == ["187 m/s", note, "ZD"] and noted_meters(tab) == from_to(50, 84)
}

test "a class that's softer than at both holes has no note" {
  tab = open_with(tied_wedges())
  expect shaking_at(tab, 0)[1] == "ZC" and shaking_at(tab, 100_00)[1] == "ZC"
  expect shaking_at(tab, 30_00) == ["291 m/s", "ZD"] and noted_meters(tab) == []
}

test "no point has the note if a hole's class isn't known" {
  tab = open_with(a_to_b([soft_clay(10_00, 150)], [soft_clay(10_00, 150), graywacke(30_00, 1000)]))
  expect shaking_at(tab, 0) == ["Not known", "Ends at 10.00 m", "Not known"]
  expect not shaking_at(tab, 70_00).has(note) and noted_meters(tab) == []
}

// Both holes are ZE. Halfway, both beds have 550 m/s, and the column is 15 m deep.
test "the note follows the farther hole's answer, which isn't in the CSV" {
  var survey = a_to_b(
    [soft_clay(5_00, 1000), limestone(8_00, 100)],
    [soft_clay(20_00, 100), layer(22_00, :marl, :white, :hard, 1000)],
  )
  survey.pin(link(1, 1))
  tab = open_with(survey)
  expect shaking_at(tab, 50_00)
    == ["550 m/s", "Assumed below 15.00 m", "By B's descriptions: Not known", note, "ZC"]
  expect vs30_rows(tab)[50] == "50.00,550,ZC,Assumed below 15.00 m. {note}"
}

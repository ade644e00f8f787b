// The notes that say when something in the column is a guess.
import test_tabs { BrowserTab, css }
import ../pages { move_to, open_with, rows }
import ../rules/borehole { Depth, Layer }
import ../rules/helpers { a_to_b, graywacke, layer, limestone, link, peat, soft_clay, weathered }

with test_tabs

fn fill(base_cm: Depth) -> Layer { layer(base_cm, :fill, :brown, :soft) }

fn green_clay(base_cm: Depth) -> Layer { layer(base_cm, :clay, :green, :stiff) }

// Each of these is a figure, and then its notes.
fn soft_soil(tab: BrowserTab) -> List<Text> { tab.texts(css(".figures > :nth-child(2) dd")) }

fn rock(tab: BrowserTab) -> List<Text> { tab.texts(css(".figures > :nth-child(3) dd")) }

fn notes(tab: BrowserTab) -> List<Text> { tab.texts(css(".guess")) }

test "a first rock that tapers says where it was logged" {
  tab = open_with(
    a_to_b(
      [fill(2_00), green_clay(30_00)],
      [fill(2_00), layer(20_00, :sand, :yellow, :stiff), limestone(22_00), green_clay(30_00)],
    )
  )
  move_to(tab, 35_00)
  expect rock(tab) == ["3.58 m", "Tapering from B, logged at 20.00 m"]
  move_to(tab, 30_00)
  expect rock(tab) == ["Not reached"]
  move_to(tab, 100_00)
  expect rock(tab) == ["20.00 m"] and notes(tab) == []
}

test "a tapering layer that has swollen says how thick it was logged" {
  tab = open_with(
    a_to_b(
      [
        fill(2_00),
        layer(14_00, :clay, :blue_gray, :soft),
        layer(22_00, :sand, :yellow),
        weathered(26_00),
        graywacke(40_00),
      ],
      [fill(2_00), layer(9_50, :clay, :blue_gray, :soft), peat(10_00)],
    )
  )
  name = "Very soft black peat tapering from B"
  move_to(tab, 70_00)
  expect rows(tab, "column", 4)[2] == "{name} logged only 0.50 m thick | 10.85 | 19.00 | 8.15"
  expect notes(tab) == ["logged only 0.50 m thick"]
  move_to(tab, 99_00)
  expect rows(tab, "column", 4)[2] == "{name} | 9.55 | 10.30 | 0.75"
  expect notes(tab) == []
}

test "a connected bed has swollen only if it's far thicker than both holes found it" {
  var survey = a_to_b(
    [fill(2_00), peat(2_30), layer(12_00, :gravel, :gray, :stiff), graywacke(20_00)],
    [fill(11_00), peat(11_30), graywacke(20_00)],
  )
  survey.distance_cm = 80_00
  survey.pin(link(1, 1))
  tab = open_with(survey)
  move_to(tab, 56_00)
  expect rows(tab, "column", 4)[..2] == [
    "Loose brown fill as in B | 0.00 | 8.30 | 8.30",
    "Very soft black peat as in B logged only 0.30 m thick | 8.30 | 11.30 | 3.00",
  ]
}

test "rock that's joined to soil has the other hole's answer on each side of the midpoint" {
  tab = open_with(
    a_to_b(
      [green_clay(5_00), limestone(20_00)],
      [green_clay(5_00), layer(20_00, :marl, :white, :hard)],
    )
  )
  move_to(tab, 50_00)
  expect rock(tab) == ["5.00 m", "By B's descriptions: Not reached"]
  expect soft_soil(tab) == ["0.00 m"]
  move_to(tab, 50_01)
  expect rock(tab) == ["Not reached", "By A's descriptions: 5.00 m"]
  expect soft_soil(tab) == ["0.00 m"]
}

test "each branch of a split counts by itself in the other hole's soft soil" {
  var survey = a_to_b([soft_clay(10_00)], [soft_clay(4_00), layer(10_00, :clay, :gray, :firm)])
  survey.pin(link(0, 0))
  survey.pin(link(0, 1))
  tab = open_with(survey)
  move_to(tab, 50_00)
  expect soft_soil(tab) == ["10.00 m", "By B's descriptions: 4.00 m"]
  move_to(tab, 50_01)
  expect soft_soil(tab) == ["4.00 m", "By A's descriptions: 10.00 m"]
  move_to(tab, 0)
  expect soft_soil(tab) == ["10.00 m"] and notes(tab) == []
}

test "both notes on the rock show together, and all fit a phone with the longest names" {
  var survey = a_to_b(
    [
      layer(5_00, :marl, :white, :soft), graywacke(5_10), green_clay(5_30), fill(15_00),
      peat(20_00),
    ],
    [limestone(14_00), green_clay(14_20), peat(20_00)],
  )
  for pin in [link(0, 0), link(2, 1)] { survey.pin(pin) }
  (a, b) = ("W".repeat(40), "M".repeat(40))
  survey.rename(:left, a)
  survey.rename(:right, b)
  tab = open_with(survey)
  tab.resize(360, 740)
  move_to(tab, 50_00)
  expect notes(tab) == [
    "By {b}'s descriptions: 8.91 m",
    "Tapering from {a}, logged at 5.00 m",
    "By {b}'s descriptions: 0.00 m",
    "logged only 0.20 m thick",
  ]

  panel = tab.bounding_box(css(".side-panel"))
  for box in tab.bounding_boxes(css(".guess")) {
    expect panel.x <= box.x and box.x + box.width <= panel.x + panel.width
  }

  for figure in 2..=3 {
    expect not tab.overflows_horizontally(css(".figures > :nth-child({figure})"))
  }
}

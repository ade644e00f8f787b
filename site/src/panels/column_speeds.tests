// The speeds, Vs30 and the site class in the Column tab.
import test_tabs { BrowserTab, css, role }
import ../pages { lengths, move_to, open_with, paste_log, rows, save, shaking_at, stretch_titles }
import ../rules/helpers {
  a_to_b, basin_survey, graywacke, layer, limestone, link, marsh_survey, mirrored, soft_clay,
  split_survey, tied_wedges,
}

with test_tabs

fn speeds_at(tab: BrowserTab, offset_cm: Int) -> List<Text> {
  move_to(tab, offset_cm)
  tab.texts(css(".column td:last-child"))
}

test "a connected bed's speed runs straight from one layer's to the other's" {
  tab = open_with(basin_survey())
  expect speeds_at(tab, 0) == ["200", "800"] and speeds_at(tab, 25_00) == ["180", "800"]
  expect speeds_at(tab, 50_00) == ["160", "800"] and speeds_at(tab, 100_00) == ["120", "800"]
}

test "a layer with no speed has that of the one that it's connected to, and says so" {
  tab = open_with(marsh_survey())
  expect speeds_at(tab, 50_00) == ["", "150", "900"]
  expect not tab.has_text(css(".column"), "speed from")
  tab.click("Log B")
  tab.type("Speed of layer 1", "60")
  expect speeds_at(tab, 50_00) == ["60", "150", "900"]
  move_to(tab, 100_00)
  expect rows(tab, "column", 5) == [
    "Very soft black peat tapering from B | 0.00 | 4.00 | 4.00 | 60",
    "Soft gray clay as in B speed from A | 4.00 | 14.00 | 10.00 | 150",
    "Hard dark gray graywacke as in B speed from A | 14.00 | 30.00 | 16.00 | 900",
  ]
}

test "a row of several branches has its thickness over its travel time" {
  tab = open_with(split_survey(100, 600, 200))
  expect speeds_at(tab, 0) == ["200"] and speeds_at(tab, 50_00) == ["218"]
  expect speeds_at(tab, 50_01) == ["150", "400"]
}

test "a row has no speed if one of its branches has none" {
  tab = open_with(split_survey(100, none, none))
  move_to(tab, 0)
  expect rows(tab, "column", 5) == ["Soft gray clay as in A | 0.00 | 30.00 | 30.00 | "]
  tab.click("Log B")
  tab.type("Speed of layer 2", "600")
  move_to(tab, 0)
  expect rows(tab, "column", 5)
    == ["Soft gray clay as in A speed from B | 0.00 | 30.00 | 30.00 | 171"]
}

test "a column that's saved as CSV is pasted as a log, with its speeds" {
  tab = open_with(basin_survey())
  move_to(tab, 50_00)
  (_, text) = save(tab, "Column, as CSV")
  expect text.lines() == [
    "Base (m),Soil,Color,Firmness,Top (m),Thickness (m),Height of base (m),Vs (m/s)",
    "16.00,Clay,Gray,Soft,0.00,16.00,-16.00,160",
    "40.00,Graywacke,Dark gray,Hard,16.00,24.00,-40.00,800",
  ]
  paste_log(tab, "A", text)
  move_to(tab, 0)
  expect rows(tab, "column", 5) == [
    "Soft gray clay as in A | 0.00 | 16.00 | 16.00 | 160",
    "Hard dark gray graywacke as in A | 16.00 | 40.00 | 24.00 | 800",
  ]
}

test "Vs30 is 30 m over the travel time through the top 30 m" {
  tab = open_with(basin_survey())
  expect shaking_at(tab, 0) == ["500 m/s", "ZC"] and shaking_at(tab, 50_00) == ["255 m/s", "ZD"]
  expect shaking_at(tab, 100_00) == ["135 m/s", "ZE"]
  expect tab.texts(css(".figures dt")).last_items(2) == ["Vs30", "Site class (by Vs30 alone)"]
}

test "a missing speed counts only where its bed has thickness" {
  tab = open_with(marsh_survey())
  expect shaking_at(tab, 0) == ["338 m/s", "ZD"] and shaking_at(tab, 30_00) == ["314 m/s", "ZD"]
  expect shaking_at(tab, 50_00) == ["Not known", "No speed at 0.00 m", "Not known"]
  tab.click("Log B")
  tab.type("Speed of layer 1", "60")
  expect shaking_at(tab, 50_00) == ["263 m/s", "ZD"]
    and shaking_at(tab, 100_00) == ["199 m/s", "ZD"]
}

test "the shallowest missing speed is noted, even in a column that's too shallow" {
  log = [soft_clay(2_00, 200), layer(3_00, :sand), layer(4_00, :gravel)]
  expect shaking_at(open_with(a_to_b(log, log)), 50_00)
    == ["Not known", "No speed at 2.00 m", "Not known"]
}

test "each branch of a split counts by itself in Vs30" {
  tab = open_with(split_survey(100, 600, 200))
  expect shaking_at(tab, 50_00) == ["218 m/s", "ZD"]
    and shaking_at(tab, 100_00) == ["171 m/s", "ZE"]
}

test "a column of soil is carried on to 30 m only from 20 m" {
  tab = open_with(a_to_b([soft_clay(10_00, 180)], [soft_clay(30_00, 180)]))
  expect shaking_at(tab, 0) == ["Not known", "Ends at 10.00 m", "Not known"]
  expect shaking_at(tab, 49_90) == ["Not known", "Ends at 19.98 m", "Not known"]
  expect shaking_at(tab, 50_00) == ["180 m/s", "Assumed below 20.00 m", "ZD"]
  expect shaking_at(tab, 100_00) == ["180 m/s", "ZD"]
}

test "even a centimeter of a tapering rock is carried on to 30 m" {
  clay = soft_clay(20_00, 150)
  tab = open_with(a_to_b([clay], [clay, graywacke(20_50, 1500)]))
  expect shaking_at(tab, 30_00) == ["150 m/s", "Assumed below 20.00 m", "ZE"]
  expect shaking_at(tab, 31_00) == ["214 m/s", "Assumed below 20.01 m", "ZD"]
}

test "swapping the holes can change the soft soil, Vs30 and the class" {
  tab = open_with(tied_wedges())
  expect shaking_at(tab, 30_00) == ["291 m/s", "ZD"] and lengths(tab)[1] == "4.40 m"

  swapped = open_with(mirrored(tied_wedges()))
  expect shaking_at(swapped, 70_00) == ["446 m/s", "ZC"] and lengths(swapped)[1] == "1.40 m"
  expect stretch_titles(swapped) == ["ZC from 0.00 to 100.00 m"]
}

test "an empty column ends at the ground" {
  expect shaking_at(open_with(a_to_b([], [graywacke(30_00, 800)])), 0)
    == ["Not known", "Ends at 0.00 m", "Not known"]
}

test "a shallow column that only one hole ends in rock has the other hole's answer too" {
  tab = open_with(
    a_to_b(
      [soft_clay(5_00, 200), limestone(15_00, 800)],
      [soft_clay(5_00, 200), layer(15_00, :marl, :white, :hard, 800)],
    )
  )
  expect shaking_at(tab, 50_00)
    == ["533 m/s", "Assumed below 15.00 m", "By B's descriptions: Not known", "ZC"]
  expect shaking_at(tab, 50_01)
    == ["Not known", "Ends at 15.00 m", "By A's descriptions: 533 m/s", "Not known"]
  expect shaking_at(tab, 0) == ["533 m/s", "Assumed below 15.00 m", "ZC"]
  expect shaking_at(tab, 100_00) == ["Not known", "Ends at 15.00 m", "Not known"]
}

test "each class ends where it should, and a bed that begins at 30 m needs no speed" {
  for (speed, name) in [
    (179, "ZE"), (180, "ZD"), (360, "ZD"), (361, "ZC"), (760, "ZC"), (761, "ZB"), (1500, "ZB"),
    (1501, "ZA"),
  ] {
    log = [soft_clay(30_00, speed), soft_clay(40_00)]
    tab = open_with(a_to_b(log, log))
    for offset_cm in [0, 37_00, 100_00] {
      expect shaking_at(tab, offset_cm) == ["{speed} m/s", name]
    }

    tab.close()
  }
}

test "a layer that's added with no speed takes none from the one that it divides" {
  var survey = basin_survey()
  survey.pin(link(0, 0))
  tab = open_with(survey)
  tab.click("Log A")
  for (field, text) in [("Base (m)", "2"), ("Soil", "Fill"), ("Firmness", "Loose")] {
    tab.type(field, text)
  }

  tab.click("Add layer")
  expect speeds_at(tab, 0) == ["", "200", "800"] and tab.count(css(".pin-mark")) == 1
  expect shaking_at(tab, 0) == ["Not known", "No speed at 0.00 m", "Not known"]
  tab.click("Undo")
  expect shaking_at(tab, 0) == ["500 m/s", "ZC"]
}

test "a row's speed is in view on a phone" {
  tab = open_with(basin_survey())
  tab.resize(360, 740)
  move_to(tab, 50_00)
  panel = tab.bounding_box(role(:tabpanel))
  expect tab.bounding_boxes(css(".column td"))
    .all(box => box.x + box.width <= panel.x + panel.width)
}

import test_tabs { BrowserTab, css, role }
import ../pages { click_layer, inspector_button, lengths, lens_survey, move_to, open_with, rows }
import ../rules/helpers { slab_survey, uneven_survey, valley_survey }

with test_tabs

test "the column at a typed point is the one worked out by hand" {
  tab = open_with(lens_survey())
  tab.click("Column")
  tab.type("Meters from A", "30")
  tab.press("enter")
  expect rows(tab, "column", 4) == [
    "Firm gray clay as in A | 0.00 | 2.45 | 2.45",
    "Loose yellow sand tapering from A | 2.45 | 3.85 | 1.40",
    "Firm gray clay as in A | 3.85 | 6.30 | 2.45",
    "Hard gray graywacke as in A | 6.30 | 9.00 | 2.70",
  ]
  expect lengths(tab) == ["4.70 m", "1.40 m", "6.30 m"]

  // The drawing has the same sand, at 50 units to a meter.
  sand = css(`.probe rect[fill="#ecca6e"]`)
  expect tab.attribute(sand, "y") == "211.5" and tab.attribute(sand, "height") == "70"
}

test "past the lens, the clay is one layer again" {
  tab = open_with(lens_survey())
  move_to(tab, 80_00)
  expect rows(tab, "column", 4) == [
    "Firm gray silty clay as in B | 0.00 | 6.80 | 6.80",
    "Hard gray graywacke as in B | 6.80 | 9.00 | 2.20",
  ]
  expect lengths(tab) == ["4.20 m", "0.00 m", "6.80 m"]
}

test "rock that only the deeper hole met is at its logged depth, or isn't reached" {
  tab = open_with(uneven_survey())
  move_to(tab, 18_00)
  expect lengths(tab) == ["5.00 m", "14.00 m", "22.00 m", "Tapering from A, logged at 22.00 m"]
  move_to(tab, 30_00)
  expect lengths(tab) == ["5.00 m", "14.00 m", "Not reached"]
}

test "the rock that the shorter hole ended in is first met under the other's soil" {
  tab = open_with(valley_survey())
  move_to(tab, 50_00)
  expect lengths(tab) == ["5.00 m", "6.20 m", "13.00 m", "Tapering from A, logged at 2.00 m"]
  move_to(tab, 70_00)
  expect lengths(tab) == ["5.00 m", "10.40 m", "Not reached"]
}

fn column_at(tab: BrowserTab, offset_cm: Int) -> List<Text> {
  move_to(tab, offset_cm)
  rows(tab, "column", 4)
}

test "clay is below the stop of a hole that ended in rock only while that rock is connected" {
  tab = open_with(slab_survey())
  connected = column_at(tab, 70_00)
  expect connected == [
    "Loose brown fill as in B | 0.00 | 2.00 | 2.00",
    "Hard white limestone as in B | 2.00 | 14.00 | 12.00",
    "Stiff green clay tapering from B | 14.00 | 24.00 | 10.00",
  ]

  click_layer(tab, "left", 2)
  click_layer(tab, "right", 2)
  tab.click(inspector_button("cut"))
  expect column_at(tab, 70_00) == [
    "Loose brown fill as in B | 0.00 | 2.00 | 2.00",
    "Hard white limestone tapering from B | 2.00 | 12.80 | 10.80",
    "Stiff green clay tapering from B | 12.80 | 24.00 | 11.20",
  ]

  tab.click("Undo")
  expect column_at(tab, 70_00) == connected
}

test "pinning a hole's last rock, or correcting it to soil, puts layers below its stop again" {
  tab = open_with(valley_survey())
  sand = "Medium dense yellow sand tapering from B"
  click_layer(tab, "left", 3)
  click_layer(tab, "right", 2)
  tab.click(inspector_button("pin"))
  expect column_at(tab, 70_00).has("{sand} | 14.00 | 22.00 | 8.00")
  tab.click("Undo")
  expect column_at(tab, 70_00).has("{sand} | 10.40 | 16.00 | 5.60")
  tab.click("Log A")
  tab.type("Soil of layer 3", "Marl")
  expect column_at(tab, 70_00).has("{sand} | 14.00 | 22.00 | 8.00")
}

test "a point beyond the holes is refused" {
  tab = open_with(lens_survey())
  tab.click("Column")
  tab.type("Meters from A", "100.01")
  tab.press("enter")
  expect tab.texts(role(:alert)) == ["The point has to be from 0 to 100 m."]
  expect tab.value("Meters from A") == "62.50"
  move_to(tab, 0)
  expect tab.count(role(:alert)) == 0
}

test "the column follows a drag, stops at a hole, and stays where it's let go" {
  tab = open_with(lens_survey())
  drawing = css("#section")
  tab.point_at(drawing, 557.25, 17.0)
  tab.pointer_down()
  tab.point_at(drawing, 20.0, 300.0)
  expect tab.value("Meters from A") == "0.00"
  tab.point_at(drawing, 332.0, 300.0)
  tab.pointer_up()
  tab.point_at(drawing, 600.0, 300.0)

  // A pixel is about 20 cm here.
  expect ((tab.value("Meters from A").to_float() else 0.0) - 20.0).abs() <= 0.2
}

test "a finger drags the column, and a touch that's interrupted lets go of it" {
  tab = open_with(lens_survey())
  drawing = css("#section")
  tab.finger_down(drawing, 557.0, 17.0)
  for x in [500.0, 300.0, 100.0] { tab.finger_move(drawing, x, 17.0) }
  tab.cancel_touch()
  for x in [100.0, 400.0, 700.0] { tab.point_at(drawing, x, 40.0) }
  expect tab.value("Meters from A") == "0.00"
}

test "a depth that's being typed is kept when a finger drags the column" {
  tab = open_with(lens_survey())
  tab.click("Log A")
  tab.type("Base of layer 2", "4.75")
  tab.finger_down(css("#section"), 557.0, 17.0)
  tab.finger_move(css("#section"), 100.0, 17.0)
  tab.finger_up()
  expect tab.texts(css(".hole-left .depth")) == ["2.00", "4.75", "6.00", "9.00"]
  expect tab.value("Meters from A") == "0.00"
}

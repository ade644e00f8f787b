import test_tabs { css, role }
import ../pages { lens_survey, open_with, rows }
import ../rules/helpers { uneven_survey }

with test_tabs

test "the column at a typed point is the one worked out by hand" {
  tab = open_with(lens_survey())
  tab.click("Column")
  tab.type("Meters from A", "30")
  tab.press("enter")
  expect rows(tab, "column", 4) == [
    "Firm gray clay as in A | 0.00 | 2.45 | 2.45",
    "Loose yellow sand tapering from A | 2.45 | 3.85 | 1.40",
    "Firm gray clay as in A | 3.85 | 6.30 | 2.45",
    "Hard gray graywacke as in A | 6.30 | 9.00 | 2.70",
  ]
  expect tab.texts(css(".figures dd")) == ["4.70 m", "1.40 m", "6.30 m"]

  // The drawing has the same sand, at 50 units to a meter.
  sand = css(`.probe rect[fill="#ecca6e"]`)
  expect tab.attribute(sand, "y") == "211.5" and tab.attribute(sand, "height") == "70"
}

test "past the lens, the clay is one layer again" {
  tab = open_with(lens_survey())
  tab.click("Column")
  tab.type("Point, in centimeters", "8000")
  expect rows(tab, "column", 4) == [
    "Firm gray silty clay as in B | 0.00 | 6.80 | 6.80",
    "Hard gray graywacke as in B | 6.80 | 9.00 | 2.20",
  ]
  expect tab.texts(css(".figures dd")) == ["4.20 m", "0.00 m", "6.80 m"]
}

test "rock that only the deeper hole met is at its logged depth, or isn't reached" {
  tab = open_with(uneven_survey())
  tab.click("Column")
  tab.type("Point, in centimeters", "1800")
  expect tab.texts(css(".figures dd")) == ["5.00 m", "14.00 m", "22.00 m"]
  tab.type("Point, in centimeters", "3000")
  expect tab.texts(css(".figures dd")) == ["5.00 m", "14.00 m", "Not reached"]
}

test "a point beyond the holes is refused" {
  tab = open_with(lens_survey())
  tab.click("Column")
  tab.type("Meters from A", "100.01")
  tab.press("enter")
  expect tab.texts(role(:alert)) == ["The point has to be from 0 to 100 m."]
  expect tab.value("Meters from A") == "62.50"
  tab.type("Point, in centimeters", "0")
  expect tab.count(role(:alert)) == 0
}

test "the column follows a drag, stops at a hole, and stays where it's let go" {
  tab = open_with(lens_survey())
  drawing = css("#section")
  tab.point_at(drawing, 557.25, 17.0)
  tab.pointer_down()
  tab.point_at(drawing, 20.0, 300.0)
  expect tab.value("Meters from A") == "0.00"
  tab.point_at(drawing, 332.0, 300.0)
  tab.pointer_up()
  tab.point_at(drawing, 600.0, 300.0)

  // A pixel is about 20 cm here.
  expect ((tab.value("Meters from A").to_float() else 0.0) - 20.0).abs() <= 0.2
}

test "a finger drags the column, and a touch that's interrupted lets go of it" {
  tab = open_with(lens_survey())
  drawing = css("#section")
  tab.finger_down(drawing, 557.0, 17.0)
  for x in [500.0, 300.0, 100.0] { tab.finger_move(drawing, x, 17.0) }
  tab.cancel_touch()
  for x in [100.0, 400.0, 700.0] { tab.point_at(drawing, x, 40.0) }
  expect tab.value("Meters from A") == "0.00"
}

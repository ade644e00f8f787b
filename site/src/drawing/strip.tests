import test_tabs { css }
import ../pages { number, open, open_with, save, store, stretch_titles }
import ../rules/helpers { a_to_b, basin_survey, marsh_survey, soft_clay }

with test_tabs

// The beds run from 226 to 756, so a meter along is 5.3 units.
test "the strip has each point's class, changes halfway between two, and lines up with the beds" {
  tab = open_with(basin_survey())
  expect stretch_titles(tab)
    == ["ZC from 0.00 to 23.00 m", "ZD from 24.00 to 78.00 m", "ZE from 79.00 to 100.00 m"]
  expect tab.texts(css(".stretch text")) == ["ZC", "ZD", "ZE"]
  expect tab.attribute(css("#paint-0"), "x1") == "226"
    and tab.attribute(css("#paint-0"), "x2") == "756"
  for index, (left, right) in [(226.0, 350.55), (350.55, 642.05), (642.05, 756.0)] {
    patch = css(".stretch:nth-of-type({index + 2}) rect")
    x = number(tab.attribute(patch, "x"))
    expect (x - left).abs() < 0.01
      and (x + number(tab.attribute(patch, "width")) - right).abs() < 0.01
    expect tab.attribute(patch, "fill")
      == tab.attribute(css(".key rect:nth-of-type({index + 3})"), "fill")
  }
}

test "the key names every class and Not known, each in its own color" {
  tab = open_with(marsh_survey())
  expect stretch_titles(tab) == ["ZD from 0.00 to 30.00 m", "Not known from 31.00 to 100.00 m"]
  expect tab.texts(css(".key text")) == ["ZA", "ZB", "ZC", "ZD", "ZE", "Not known"]
  paints =
    List.filled_by(6, index => tab.attribute(css(".key rect:nth-of-type({index + 1})"), "fill"))
  expect Set.of(paints).size == 6
}

test "a stretch that's too short for its name has only its color" {
  tab = open_with(a_to_b([soft_clay(30_00, 179)], [soft_clay(30_00, 300)]))
  expect stretch_titles(tab) == ["ZE from 0.00 to 0.00 m", "ZD from 1.00 to 100.00 m"]
  expect tab.texts(css(".stretch text")) == ["ZD"]
}

test "the strip comes with the first speed in either hole, and moves nothing above it" {
  tab = open_with(a_to_b([soft_clay(30_00)], [soft_clay(35_00)]))
  outline = tab.attribute(css(".outline"), "points")
  expect tab.count(css(".strip")) == 0 and tab.is_visible("Vertical scale ×2.7")
  tab.click(each("Log A", "Log B"))
  tab.type("Speed of layer 1", "800")
  tab.press("enter")
  expect stretch_titles(tab) == ["ZB from 0.00 to 100.00 m"]
  expect tab.attribute(css(".outline"), "points") == outline
    and tab.is_visible("Vertical scale ×2.7")
  tab.click("Undo")
  expect tab.count(css(".strip")) == 0
}

test "a file from before there were speeds opens with its pins, no speeds and no strip" {
  layers =
    `{"layers":[{"base_cm":3000,"material":{"soil":"clay","color":"gray","firmness":"firm"}}]}`
  text = [
    `{"left":{"name":"A","surface_cm":0,"log":LOG},"right":{"name":"B","surface_cm":0,"log":LOG},`,
    `"decisions":{"pins":[{"left":0,"right":0}],"cuts":[]},`,
    `"distance_cm":6000,"settings":{"least_match":55,"position_weight":60,"reach":70}}`,
  ].join("").replace("LOG", layers)
  tab = open_with(basin_survey())
  if each(true, false) {
    open(tab, "section.json", text)
    tab.click("Replace")
  } else {
    tab.store(:local, "survey", text)
    tab.reload()
  }

  tab.click("Log A")
  expect tab.count(css(".pin-mark")) == 1 and tab.value("Speed of layer 1") == ""
  expect tab.count(css(".strip")) == 0
}

test "the saved drawing has the strip and its key" {
  (_, text) = save(open_with(basin_survey()), "Drawing, as SVG")
  for part in [
    "ZD from 24.00 to 78.00 m",
    ">ZA<",
    ">Not known<",
    "(by Vs30 alone)",
    paint_of(:ze),
  ] {
    expect text.contains(part)
  }
}

test "the strip's words are whole, apart and large enough to read, on a phone too" {
  (width, height) = each((1524, 832), (900, 700), (360, 740))
  tab = open_with(basin_survey())
  tab.resize(width, height)
  for survey in [basin_survey(), marsh_survey()] {
    store(tab, survey)
    (paper, all) = (tab.bounding_box(css("#section")), tab.bounding_boxes(css("#section text")))
    for box in tab.bounding_boxes(css(".strip text")) {
      expect paper.x <= box.x and box.x + box.width <= paper.x + paper.width
      expect box.height >= 10.0 and box.y + box.height <= paper.y + paper.height
      expect all.count(other => other.overlaps(box)) == 1
    }
  }
}

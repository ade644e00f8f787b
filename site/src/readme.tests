// The worked example in README.md, step by step.
import test_tabs { css, open_tab }
import ./pages { choose_new, click_layer, inspector_button, lengths, paste_log, rows, verdict }

with test_tabs

const left_log = """
  Base, Soil, Color, Firmness, Vs
  6, clay, gray, soft, 180
  30, graywacke, dark gray, hard, 800
  """

const right_log = """
  Base, Soil, Color, Firmness, Vs
  14, clay, gray, soft, 220
  30, weathered rock, yellow, stiff, 600
  """

// Halfway, a wave takes 10 / 200 + 20 / 700 seconds, and 30 m over that is 381.8 m/s.
test "the example in README.md runs as it's shown" {
  tab = open_tab("/")
  choose_new(tab, "Two empty holes")
  expect tab.value("Holes apart (m)") == "50.00"
  paste_log(tab, "BH-1", left_log)
  paste_log(tab, "BH-2", right_log)
  expect tab.count(css(".bed")) == 3 and tab.count(css(".wedge")) == 2

  click_layer(tab, "left", 2)
  click_layer(tab, "right", 2)
  expect verdict(tab) == "50% match, Not connected"
  tab.click(inspector_button("pin"))
  expect tab.count(css(".bed")) == 2 and tab.count(css(".wedge")) == 0

  tab.click("Column")
  tab.type("Meters from BH-1", "25")
  tab.press("enter")
  expect lengths(tab)[2..] == ["10.00 m"]
  expect tab.texts(css(".vs30 dd, .site-class dd")) == ["382 m/s", "ZC"]
  expect rows(tab, "column", 5) == [
    "Soft gray clay as in BH-1 | 0.00 | 10.00 | 10.00 | 200",
    "Hard dark gray graywacke as in BH-1 | 10.00 | 30.00 | 20.00 | 700",
  ]
}

import test_tabs { css, open_tab }
import ../pages { chosen_layers, click_layer, inspector_button, lens_survey, open_with, verdict }
import ../rules/helpers {
  a_to_b, buried_valley, graywacke, joining_first_rock, layer, limestone, link, plain_survey,
  soft_clay, survey_of,
}

with test_tabs

test "a bed explains its score when it's clicked" {
  tab = open_with(lens_survey())
  expect tab.texts(css(".score-mark")) == ["88%", "88%", "100%"]
  tab.click(css(".bed:nth-of-type(2) .outline"))
  expect verdict(tab) == "88% match, Suggested"
  expect tab.texts(css(".scores dd")) == ["88", "100", "100", "100"]
}

test "a click chooses a layer, and a second one lets it go" {
  tab = open_with(plain_survey())
  click_layer(tab, "left", 1)
  expect tab.texts(css(".advice")) == ["Now choose a layer in B to compare it with."]
  expect chosen_layers(tab) == ["0", ""] and tab.count(css(".chosen")) == 1
  click_layer(tab, "left", 1)
  expect chosen_layers(tab) == ["", ""] and tab.count(css(".chosen")) == 0
}

test "a click on a cut's cross chooses its layers, and one on the blank paper lets them go" {
  tab = open_with(plain_survey())
  tab.click(css(".connections tbody tr:first-child .cut"))
  expect chosen_layers(tab) == ["", ""]
  tab.click(css(".cut-mark > g"))
  expect verdict(tab) == "100% match, Cut" and chosen_layers(tab) == ["0", "0"]
  tab.point_at(css(".paper"), 100.0, 10.0)
  tab.pointer_down()
  tab.pointer_up()
  expect verdict(tab) == "" and chosen_layers(tab) == ["", ""]
}

test "a cut leaves a layer tapering, until it's taken back" {
  tab = open_with(lens_survey())
  click_layer(tab, "left", 1)
  click_layer(tab, "right", 1)
  tab.click(inspector_button("cut"))
  expect verdict(tab) == "88% match, Cut"
  expect tab.count(css(".wedge")) == 2 and tab.count(css(".cut-mark")) == 1
  tab.click(inspector_button("cut"))
  expect verdict(tab) == "88% match, Suggested" and tab.count(css(".wedge")) == 1
}

test "a wedge is connected by pinning it, which lasts through a reload" {
  tab = open_with(lens_survey())
  click_layer(tab, "left", 2)
  expect tab.is_visible("This layer tapers out before B. To connect it, choose a layer there.")
  tab.type("Layer in B", "Graywacke, 7.00–9.00 m")
  expect verdict(tab) == "0% match, Not connected"
  tab.click(inspector_button("pin"))
  tab.reload()

  // The lower clay would have crossed the pin, so it tapers out instead.
  expect tab.count(css(".pin-mark")) == 1
  expect tab.texts(css(".score-mark")) == ["88%", "100%"]
}

test "a pin that would cross another has to wait until that one is released" {
  tab = open_with(lens_survey())
  click_layer(tab, "left", 3)
  click_layer(tab, "right", 1)
  tab.click(inspector_button("pin"))
  click_layer(tab, "left", 2)
  click_layer(tab, "right", 2)
  expect tab.is_disabled(inspector_button("pin"))
  expect tab.has_text(css(".obstacle"), "clay (4.00–6.00 m) to silty clay (0.00–7.00 m)")
  tab.click("Release that pin")
  tab.click(inspector_button("pin"))
  expect verdict(tab) == "0% match, Pinned" and tab.count(css(".pin-mark")) == 1
}

test "a double click releases only the pin that was named as in the way" {
  var survey = lens_survey()
  survey.pin(link(1, 0))
  survey.pin(link(2, 0))
  tab = open_with(survey)
  click_layer(tab, "left", 1)
  click_layer(tab, "right", 2)
  tab.double_click("Release that pin")
  expect tab.texts(css(".tally")) == ["1 pin and 0 cuts, which every suggestion keeps."]
  expect tab.has_text(css(".obstacle"), "clay (4.00–6.00 m) to silty clay (0.00–7.00 m)")
}

test "decisions can be undone and redone, but not over another tab's work" {
  tab = open_with(lens_survey())
  expect tab.is_disabled("Undo")
  click_layer(tab, "left", 1)
  click_layer(tab, "right", 1)
  tab.click(inspector_button("pin"))
  tab.click("Undo")
  expect verdict(tab) == "88% match, Suggested"
  tab.click("Redo")
  expect verdict(tab) == "88% match, Pinned"

  other = open_tab("/")
  click_layer(other, "left", 4)
  click_layer(other, "right", 2)
  other.click(inspector_button("pin"))
  expect tab.count(css(".pin-mark")) == 2 and tab.is_disabled("Undo")
}

test "each part of a score is under its own heading" {
  tab = open_with(
    survey_of(
      [layer(400, :clay, :gray, :soft)],
      [layer(200, :fill), layer(800, :silty_clay, :dark_gray, :firm)],
    )
  )

  click_layer(tab, "left", 1)
  click_layer(tab, "right", 2)
  expect tab.texts(css(".scores :is(dt, dd)")).join(" ")
    == "Soil 88 Color 70 Firmness 65 Position 80"
}

test "a pair that isn't connected is shown by a line between the middles of its layers" {
  tab = open_with(lens_survey())
  click_layer(tab, "left", 2)
  click_layer(tab, "right", 1)
  expect tab.attribute(css(".proposed"), "d") == "M226 224L756 299"
}

test "a chosen layer is let go when another tab removes it" {
  tab = open_with(lens_survey())
  click_layer(tab, "left", 4)
  click_layer(tab, "right", 2)
  other = open_tab("/")
  other.click("Log A")
  other.click("Remove layer 4")
  expect tab.value("Layer in A") == "" and tab.count(css(".hole-left .layer")) == 3
}

test "a bed says that it's joined as the first rock just when it's under the least match" {
  tab = open_with(joining_first_rock(buried_valley()))
  tab.click(css(".bed:nth-of-type(3) .outline"))
  expect verdict(tab) == "40% match, Suggested, Joined as the first rock"
  tab.type("Least match to suggest", "40")
  expect verdict(tab) == "40% match, Suggested"
  tab.type("Least match to suggest", "41")
  expect verdict(tab) == "40% match, Suggested, Joined as the first rock"
  tab.click("Join the first rock")
  expect verdict(tab) == "40% match, Not connected"
}

test "first rocks that are pinned or cut, and other poor matches, aren't said to be joined" {
  tab = open_with(joining_first_rock(buried_valley()))
  tab.click(css(".bed:nth-of-type(3) .outline"))
  tab.click(inspector_button("pin"))
  expect verdict(tab) == "40% match, Pinned" and tab.count(css(".first-rock p")) == 0
  tab.click(inspector_button("cut"))
  expect verdict(tab) == "40% match, Cut"
  tab.click(inspector_button("cut"))
  tab.type("Layer in B", "Clay, 0.00–28.00 m")
  expect verdict(tab) == "0% match, Not connected"
}

test "first rocks that are corrected to match are an ordinary suggestion" {
  survey = a_to_b([soft_clay(4_00), limestone(10_00)], [soft_clay(6_00), graywacke(10_00)])
  tab = open_with(joining_first_rock(survey))
  tab.click(css(".bed:nth-of-type(3) .outline"))
  expect verdict(tab) == "0% match, Suggested, Joined as the first rock"
  tab.click("Log A")
  tab.type("Soil of layer 2", "Graywacke")
  tab.type("Color of layer 2", "Dark gray")
  expect verdict(tab) == "100% match, Suggested"
}

import test_tabs { css, open_blank_tab, open_tab, role }
import ./pages { click_layer, lens_survey, open_with, verdict }

with test_tabs

test "the keys do what the help says" {
  tab = open_with(lens_survey())
  tab.press("p")
  expect tab.is_disabled("Undo")
  click_layer(tab, "left", 1)
  click_layer(tab, "right", 1)
  for (key, standing) in [
    ("p", "Pinned"), ("x", "Cut"), ("control+z", "Pinned"), ("control+shift+z", "Cut"),
  ] {
    tab.press(key)
    expect verdict(tab) == "88% match, {standing}"
  }

  tab.press("escape")
  expect verdict(tab) == ""
  tab.press("?")
  expect tab.has_text(role(:dialog), "Pin or release the chosen pair")
}

test "the key for a pin can't cross another pin, and typing a name pins nothing" {
  tab = open_with(lens_survey())
  click_layer(tab, "left", 3)
  click_layer(tab, "right", 1)
  tab.press("p")
  click_layer(tab, "left", 1)
  click_layer(tab, "right", 2)
  tab.press("p")
  expect verdict(tab) == "0% match, Not connected"
  tab.click("Log A")
  tab.press_in("Name", "x")
  expect verdict(tab) == "0% match, Not connected"
}

test "a damaged save is reported" {
  tab = open_blank_tab()
  tab.store(:local, "survey", `{"left": 3}`)
  tab.visit("/")
  expect tab.has_text(role(:alert), "couldn't be read") and tab.is_visible("Log BH-1")
}

test "every tab fits a phone" {
  tab = open_tab("/")
  tab.resize(360, 740)
  for name in ["Column", "Log BH-1", "Log BH-2", "Connections"] {
    tab.click(name)
    expect not tab.overflows_horizontally(css("html"))
    expect not tab.overflows_horizontally(role(:tabpanel))
  }

  tab.click("Log BH-1")
  tab.click("Remove layer 7")
  expect tab.count(css(".hole-left .layer")) == 6
}

test "a log fits beside the drawing" {
  tab = open_tab("/")
  tab.resize(1440, 900)
  tab.click("Log BH-1")
  panel = tab.bounding_box(role(:tabpanel))
  expect tab.bounding_boxes(css(".log button"))
    .all(box => box.x + box.width <= panel.x + panel.width)
}

test "random clicks and typing don't break the page" {
  set_time_limit(120s)
  open_with(lens_survey()).run_random_steps(80)
}

test "the Log tabs and the layer pickers keep both ends of a long name in view" {
  (width, height) = each((1524, 832), (1100, 700), (360, 740))
  start = each("Zeytinburnu", "GÜNGÖREN MERKEZ MAHALLESİ DOĞU")
  var survey = lens_survey()
  survey.rename(:left, "{start} SK-101")
  survey.rename(:right, "{start} SK-102")
  tab = open_with(survey)
  tab.resize(width, height)
  for place in [`[role="tab"]`, ".pickers label"] {
    (starts, ends) =
      (css("{place} .ends-in-view > :first-child"), css("{place} .ends-in-view > :last-child"))
    expect tab.texts(ends) == ["-101", "-102"]
    for index, line in tab.bounding_boxes(css("{place} .ends-in-view")) {
      (first, last) = (tab.bounding_boxes(starts)[index], tab.bounding_boxes(ends)[index])
      expect first.width >= 20.0 and last.x + last.width <= line.x + line.width + 0.5
    }
  }

  expect not tab.overflows_horizontally(css("html"))
  tab.click("Log {start} SK-102")
  expect tab.value("Name") == "{start} SK-102"
}

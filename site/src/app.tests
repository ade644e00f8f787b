import test_tabs { css, open_blank_tab, open_tab, role }
import ./pages { click_layer, lens_survey, open_with, verdict }

with test_tabs

test "the keys do what the help says" {
  tab = open_with(lens_survey())
  tab.press("p")
  expect tab.is_disabled("Undo")
  click_layer(tab, "left", 1)
  click_layer(tab, "right", 1)
  for (key, standing) in [
    ("p", "Pinned"), ("x", "Cut"), ("control+z", "Pinned"), ("control+shift+z", "Cut"),
  ] {
    tab.press(key)
    expect verdict(tab) == "88% match, {standing}"
  }

  tab.press("escape")
  expect verdict(tab) == ""
  tab.press("?")
  expect tab.has_text(role(:dialog), "Pin or release the chosen pair")
}

test "the key for a pin can't cross another pin, and typing a name pins nothing" {
  tab = open_with(lens_survey())
  click_layer(tab, "left", 3)
  click_layer(tab, "right", 1)
  tab.press("p")
  click_layer(tab, "left", 1)
  click_layer(tab, "right", 2)
  tab.press("p")
  expect verdict(tab) == "0% match, Not connected"
  tab.click("Log A")
  tab.press_in("Name", "x")
  expect verdict(tab) == "0% match, Not connected"
}

test "a damaged save is reported" {
  tab = open_blank_tab()
  tab.store(:local, "survey", `{"left": 3}`)
  tab.visit("/")
  expect tab.has_text(role(:alert), "couldn't be read") and tab.is_visible("Log BH-1")
}

test "every tab fits a phone" {
  tab = open_tab("/")
  tab.resize(360, 740)
  for name in ["Column", "Log BH-1", "Log BH-2", "Connections"] {
    tab.click(name)
    expect not tab.overflows_horizontally(css("html"))
    expect not tab.overflows_horizontally(role(:tabpanel))
  }

  tab.click("Log BH-1")
  tab.click("Remove layer 7")
  expect tab.count(css(".hole-left .layer")) == 6
}

test "random clicks and typing don't break the page" {
  set_time_limit(120s)
  open_with(lens_survey()).run_random_steps(80)
}

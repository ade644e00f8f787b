// The browser's data is cleared while the page is open.
import json
import test_tabs { BrowserTab, css, role }
import ./pages { open_with, save }
import ./rules/helpers { joining_first_rock, link, slab_over_bedrock }

with test_tabs

const message =
  "This browser no longer keeps this section. Save it to a file, or change it to keep it again."

fn clear_data(tab: BrowserTab) {
  for key in tab.stored_keys(:local) { tab.store(:local, key, none) }
}

fn pinned_and_cleared() -> BrowserTab {
  tab = open_with(joining_first_rock(slab_over_bedrock()))
  tab.type("Layer in A", "3")
  tab.type("Layer in B", "1")
  tab.click(css(".inspector .pin"))
  clear_data(tab)
  tab
}

test "an open tab keeps its logs and its pin, to save or to change" {
  tab = pinned_and_cleared()
  expect tab.count(css(".layer")) == 6 and tab.count(css(".pin-mark")) == 1
  var pinned = joining_first_rock(slab_over_bedrock())
  pinned.pin(link(3, 1))
  expect save(tab, "Logs and pins, to open again").1 == json.encode(pinned)
  expect tab.texts(role(:alert)) == [message] and tab.stored_keys(:local) == []

  tab.click("Undo")
  expect tab.count(css(".pin-mark")) == 0 and tab.texts(role(:alert)) == []
  tab.reload()
  expect tab.is_visible("Log A") and tab.count(css(".layer")) == 6
}

test "a reload straight after the clearing gives the example" {
  tab = pinned_and_cleared()
  tab.reload()
  expect tab.is_visible("Log BH-1") and tab.texts(role(:alert)) == []
}

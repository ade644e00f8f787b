import test_tabs { BrowserTab, open_tab, role }

with test_tabs

fn open_help() -> BrowserTab {
  tab = open_tab("/")
  tab.click("How it works")
  tab
}

test "the help says what the class isn't" {
  expect open_help().has_text(role(:dialog), "It's no design class, and never finds ZF.")
}

test "the help gives the limit of the box" {
  expect open_help().has_text(role(:dialog), "may be a slab or a boulder, and the page can't tell.")
}

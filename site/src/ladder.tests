import test_tabs { css, open_tab }

with test_tabs

test "at first she knows four things, and only the rung above them is within reach" {
  tab = open_tab("/")
  expect tab.texts(css(".plaque.is-proved")) == ["inky", "loud", "sharp-eyed", "hardy"]
  expect tab.texts(css(".plaque.is-near")) == ["glossy", "well-spoken", "careful", "daring"]
  expect tab.is_visible("0 of 7 smaller beliefs")
}

test "a chosen quality is tied to the neighbors that support it" {
  tab = open_tab("/")
  tab.click("careful")
  expect tab.is_checked("careful") and tab.count(css(".support")) == 3
  tab.click("wise")
  expect not tab.is_checked("careful") and tab.count(css(".support")) == 0
}

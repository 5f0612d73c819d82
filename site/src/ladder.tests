import test_tabs { css, open_tab }
import ./playing { say, text_of }

with test_tabs

test "at first she knows four things, and only the rung above them is within reach" {
  tab = open_tab("/")
  expect tab.texts(css(".plaque.is-proved")) == ["inky", "loud", "sharp-eyed", "hardy"]
  expect tab.texts(css(".plaque.is-near")) == ["glossy", "well-spoken", "careful", "daring"]
  expect tab.is_visible("0 of 7 smaller beliefs")
}

test "a chosen quality is tied to the neighbors that support it" {
  tab = open_tab("/")
  tab.click("careful")
  expect tab.is_checked("careful") and tab.count(css(".support")) == 3
  for x in [151, 249, 347] {
    expect tab.count(css(".support[x1='{x}'][y1='596'][x2='249'][y2='532']")) == 1
  }

  tab.click("wise")
  expect not tab.is_checked("careful") and tab.count(css(".support")) == 0
  expect text_of(tab, ".stretch") == "It's a stretch of 10 from sharp-eyed."
}

test "a belief is marked as proved when its triumph is told, and not before" {
  tab = open_tab("/")
  say(tab, "glossy", "peacock", "Sun on her wing")
  expect tab.is_focused(css("#ladder"))
  say(tab, "daring", "eagle", "Last winter")
  tab.click("See what she does")
  expect text_of(tab, ".plaque.is-believed") == "daring"
  tab.click("And then…")
  expect text_of(tab, ".plaque.is-believed") == ""
  tab.click("Sleep on it")
  expect tab.is_focused(css("#ladder"))
  expect text_of(tab, ".bubble") == "He was right, I am daring. I wonder what else he has noticed."
}

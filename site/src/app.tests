import test_tabs { css, open_tab }
import ./playing { compose, say }

with test_tabs

test "on a phone everything fits, and she stays in view while the fox chooses" {
  tab = open_tab("/")
  tab.resize(360, 740)
  compose(tab, "glossy", "peacock", "I adore cheese")
  expect tab.bounding_box(css(".crow")).y >= 0.0
  expect not tab.overflows_horizontally(css("html"))
  tab.click("Say it")
  say(tab, "daring", "eagle", "Last winter")
  tab.click("See what she does")
  expect not tab.overflows_horizontally(css("html"))
  tab.click("Just watch")
  expect tab.bounding_box(css(".scene")).y >= 0.0
  expect not tab.overflows_horizontally(css("html"))
}

test "on a phone that's held sideways, her verdict comes into view" {
  tab = open_tab("/")
  tab.resize(844, 390)
  say(tab, "glossy", "hen", "I loathe cheese")
  expect 0.0 <= tab.bounding_box(css(".verdict")).y < 390.0
}

test "on a small laptop, the finished compliment doesn't cover the evidence that's being chosen" {
  tab = open_tab("/")
  tab.resize(1366, 650)
  tab.press_in("glossy", "space")
  tab.press_in("hen", "space")
  tab.press_in("Sun on her wing", "space")
  tab.press("down")
  expect not tab.bounding_box("Her morning call").overlaps(tab.bounding_box(css(".mouth")))
}

test "nothing that's clicked at random breaks the page" {
  set_time_limit(120s)
  open_tab("/").run_random_steps(60)
}

import test_tabs { css, open_tab }
import ./playing { compose, finish_the_day, say, text_of }

with test_tabs

test "the gauges count her pleasure until the cheese falls" {
  tab = open_tab("/")
  say(tab, "glossy", "peacock", "Sun on her wing")
  expect tab.is_visible("Pleasure 3 of 5") and tab.count(css(".pleasure .lit")) == 3
  say(tab, "wise", "owl", "The dairy latch")
  expect tab.is_visible("Pleasure 3 of 5") and tab.is_visible("Suspicion 1")
  expect tab.is_visible("1 compliment left") and tab.count(css(".suspicion .lit")) == 1
  say(tab, "careful", "magpie", "The dairy latch")
  expect tab.is_visible("“Oh!” says the crow") and tab.is_disabled("merry")
}

test "an old truth is worth one heart however it's put, and calms her" {
  tab = open_tab("/")
  say(tab, "wise", "owl", "The dairy latch")
  compose(tab, "inky", "peacock", "Sun on her wing")
  expect text_of(tab, ".thrill") == "♥1 | ♥1 | ♥1 | ♥1 | ♥1 | ♥1 | ♥1"
  tab.click("Say it")
  expect tab.is_visible("Pleasure 1 of 5") and tab.is_visible("Suspicion 0")
}

test "a morning isn't thrown away by one stray click, and a half-made compliment isn't kept" {
  tab = open_tab("/")
  tab.click("glossy")
  tab.click("Say no more today")
  tab.click("Keep talking")
  expect tab.is_checked("glossy")
  tab.click("Say no more today")
  tab.click("Say nothing")
  expect tab.is_visible("Nothing happens")
  tab.click("Sleep on it")
  expect tab.is_visible("Pleasure 0 of 6") and not tab.is_checked("glossy")
}

test "a night takes one point off her suspicion" {
  tab = open_tab("/")
  say(tab, "careful", "hen", "The dairy latch")
  say(tab, "daring", "hen", "Last winter")
  expect tab.is_visible("Suspicion 2")
  finish_the_day(tab)
  expect tab.is_visible("Suspicion 1")
}

import test_tabs { css, open_tab }
import ./flattery { plain }
import ./playing { compose, finish_the_day, play_elsewhere, say, text_of }

with test_tabs

test "she remembers across a reload" {
  tab = open_tab("/")
  say(tab, "glossy", "hen", "I loathe cheese")
  finish_the_day(tab)
  tab.reload()
  expect text_of(tab, ".today span") == "Tue" and text_of(tab, ".tally dd") == "0 | +1 | +1"
  say(tab, "daring", "hen", "I adore cheese")
  expect text_of(tab, ".bubble .verdict") == "A contradiction"
}

test "two tabs flatter the same crow" {
  first = open_tab("/")
  second = open_tab("/")
  compose(second, "daring", "hen", "Last winter")
  say(first, "careful", "hen", "The dairy latch")
  expect second.is_visible("2 compliments left") and second.is_disabled("Say it")
  say(second, "daring", "hen", "Last winter")
  expect text_of(first, ".bubble .verdict") == "A contradiction"
}

test "a question that was left open doesn't throw away a later morning" {
  first = open_tab("/")
  second = open_tab("/")
  second.click("Say no more today")
  finish_the_day(first)
  second.click("Say nothing")
  expect first.is_visible("Pleasure 0 of 6")
}

test "a question that was left open doesn't cut short a morning that has since begun" {
  first = open_tab("/")
  second = open_tab("/")
  second.click("Say no more today")
  say(first, "glossy", "hen", "Sun on her wing")
  second.click("Say nothing")
  expect first.is_visible("2 compliments left")
}

test "a tab that was left on last week's moral doesn't erase this week" {
  tab = open_tab("/")
  for _ in 0..7 { finish_the_day(tab) }
  play_elsewhere(tab, [:flatter(plain(:glossy)), :let_her_go, :sleep])
  tab.click("Begin another week")
  expect text_of(tab, ".today span") == "Tue"
}

test "a damaged save starts a new week" {
  tab = open_tab("/")
  say(tab, "glossy", "hen", "Sun on her wing")
  tab.store(:local, "ladder-of-compliments", `{"moves": ["bribe"]}`)
  tab.reload()
  expect tab.is_visible("3 compliments left")
}

test "the week can be played when nothing can be saved" {
  tab = open_tab("/")
  tab.set_storage_full(true)
  say(tab, "glossy", "hen", "Sun on her wing")
  say(tab, "daring", "hen", "Last winter")
  expect text_of(tab, ".plaque.is-believed") == "glossy | daring"
}

test "a double click says a compliment once" {
  tab = open_tab("/")
  compose(tab, "glossy", "hen", "Sun on her wing")
  tab.double_click("Say it")
  expect tab.count(css(".said")) == 1
}

import test_tabs { css, open_tab }
import ./playing { compose, say }

with test_tabs

test "her picture shows what her feathers say" {
  tab = open_tab("/")
  expect tab.count(css(".crow.calm")) == 1
  compose(tab, "glossy", "hen", "Sun on her wing")
  expect tab.count(css(".crow.pleased")) == 1
  tab.click("peacock")
  expect tab.count(css(".crow.wavering")) == 1
  tab.click("phoenix")
  expect tab.count(css(".crow.bristling")) == 1 and tab.count(css(".fox.abashed")) == 0
  tab.click("Say it")
  expect tab.count(css(".crow.bristling")) == 1 and tab.count(css(".fox.abashed")) == 1
}

test "the cheese goes from her beak to the ground" {
  tab = open_tab("/")
  say(tab, "glossy", "peacock", "Sun on her wing")
  expect tab.count(css(".crow .cheese")) == 1 and tab.count(css(".fallen")) == 0
  say(tab, "careful", "magpie", "The dairy latch")
  expect tab.count(css(".crow .cheese")) == 0 and tab.count(css(".fallen")) == 1
}

test "she goes to where each venture is, and comes home in the morning" {
  tab = open_tab("/")
  picture = css(".scene > svg")
  say(tab, "glossy", "hen", "Sun on her wing")
  say(tab, "dainty", "hen", "Sun on her wing")
  say(tab, "daring", "hen", "Last winter")
  tab.click("See what she does")
  tab.click("Just watch")
  expect tab.attribute(picture, "aria-label") == "The crow is beside the pond, crestfallen."
  expect tab.count(css(".audience")) == 1 and tab.count(css(".audience.delighted")) == 0
  tab.click("And then…")
  expect tab.attribute(picture, "aria-label")
    == "The crow is at the farm, fluffed up with pleasure."
  expect tab.count(css(".audience.delighted")) == 1
  tab.click("Sleep on it")
  expect tab.attribute(picture, "aria-label") == "The crow is in the oak, sleek and watchful."
}

test "she dresses for a belief, for as long as she has it" {
  tab = open_tab("/")
  say(tab, "daring", "hen", "Last winter")
  expect tab.count(css(".worn")) == 1
  say(tab, "careful", "hen", "The dairy latch")
  expect tab.count(css(".worn")) == 0
}

test "a keepsake appears when its venture is told, and stays" {
  tab = open_tab("/")
  say(tab, "glossy", "peacock", "Sun on her wing")
  say(tab, "daring", "eagle", "Last winter")
  tab.click("See what she does")
  tab.click("Just watch")
  expect tab.attribute(css("[data-keepsake]"), "data-keepsake") == "ducks"
  tab.click("And then…")
  tab.click("Sleep on it")
  expect tab.count(css("[data-keepsake]")) == 2 and tab.count(css("[data-keepsake=hound]")) == 1
}

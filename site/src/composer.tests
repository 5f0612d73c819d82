import test_tabs { open_tab }
import ./playing { compose, say, text_of }

with test_tabs

test "a compliment can't be said until it has all three parts" {
  tab = open_tab("/")
  tab.click("glossy")
  tab.click("peacock")
  expect tab.is_disabled("Say it")
  expect text_of(tab, ".aside") == "Between ourselves: She does shine, after rain."
  expect text_of(tab, ".thrill") == "♥1 | ♥2 | ♥3 | ♥1 | ♥1 | ♥1 | ♥5"
  tab.click("Sun on her wing")
  expect text_of(tab, ".sentence")
    == "“Madam, you are glossier than the peacock. I have seen the sun on your wing.”"
  expect not tab.is_disabled("Say it")
}

test "an accepted claim joins the ladder, and brings its neighbors within reach" {
  tab = open_tab("/")
  say(tab, "glossy", "peacock", "Sun on her wing")
  expect text_of(tab, ".bubble .verdict") == "She believes it"
  expect text_of(tab, ".bubble .reckoning")
    == "The stretch was 2 and your credit was 2: neighbors +2, comparison −1, evidence +1."
  expect text_of(tab, ".plaque.is-believed") == "glossy"
  expect text_of(tab, ".plaque.is-near") == "well-spoken | careful | daring | dainty | merry"
  expect tab.is_visible("1 of 7 smaller beliefs")
  expect tab.is_disabled("Say it")
    and not tab.is_checked("glossy")
    and not tab.is_checked("peacock")
}

test "her feathers answer to each change of wording" {
  tab = open_tab("/")
  compose(tab, "glossy", "hen", "Sun on her wing")
  expect text_of(tab, ".tell") == "Her feathers fluff up. She would love that to be true."
  tab.click("peacock")
  expect text_of(tab, ".tell") == "She tilts her head. It could go either way."
  tab.click("The dairy latch")
  expect text_of(tab, ".tell") == "Her hackles rise. She won't swallow that."
}

test "a leap is refused, and her suspicion counts against the next claim" {
  tab = open_tab("/")
  say(tab, "wise", "owl", "The dairy latch")
  expect text_of(tab, ".bubble .thought")
    == "I am sharp-eyed, I grant him. But wise? What is he after?"
  say(tab, "glossy", "peacock", "Sun on her wing")
  expect text_of(tab, ".bubble .verdict") == "Too far"
  expect text_of(tab, ".bubble .reckoning")
    == "The stretch was 2 and your credit was 1: neighbors +2, comparison −1, evidence +1, suspicion −1."
  expect text_of(tab, ".plaque.is-believed") == ""
}

test "she quotes the fib that another one contradicts" {
  tab = open_tab("/")
  say(tab, "glossy", "hen", "I loathe cheese")
  expect text_of(tab, ".chip:has(.used)") == "I loathe cheese used"
  say(tab, "daring", "hen", "I adore cheese")
  expect text_of(tab, ".bubble .thought")
    == "But he told me, “I loathe cheese, so why would I lie?” Which is it, fox?"
  expect text_of(tab, ".bubble .reckoning") == "She no longer believes that she is glossy."
  expect text_of(tab, ".plaque.is-believed") == ""
}

test "she names the two qualities that can't both be hers" {
  tab = open_tab("/")
  say(tab, "careful", "hen", "The dairy latch")
  say(tab, "daring", "hen", "Last winter")
  expect text_of(tab, ".bubble .thought")
    == "First I was careful, and now I am daring. Which is it, fox?"
}

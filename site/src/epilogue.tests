import test_tabs { css, open_tab }
import ./playing { finish_the_day, say, text_of }

with test_tabs

test "a fox who keeps to the truth gets her all the way to a song" {
  tab = open_tab("/")
  say(tab, "well-spoken", "nightingale", "Her morning call")
  say(tab, "merry", "magpie", "They all admire you")
  finish_the_day(tab)
  say(tab, "eloquent", "magpie", "I knew your mother")
  say(tab, "clever", "hen", "The dairy latch")
  finish_the_day(tab)
  say(tab, "careful", "hen", "The Pitcher")
  say(tab, "generous", "hen", "I loathe cheese")
  say(tab, "glossy", "peacock", "Sun on her wing")
  finish_the_day(tab)
  say(tab, "wise", "hen", "The Improved Henhouse")
  finish_the_day(tab)
  say(tab, "inspired", "hen", "The Court of the Stump")
  say(tab, "a singer", "hen", "The Impressions")
  expect tab.is_visible("She clears her throat")
  tab.click("See what she does")
  expect tab.count(css(".notes")) == 1 and tab.count(css(".notes.sour")) == 0
  expect text_of(tab, ".cheese-news") == "She opens her beak, and the Gruyère is yours."
  tab.click("Sleep on it")
  for _ in 0..2 { finish_the_day(tab) }

  expect tab.texts(css(".fable .because"))[7..] == [
    "Because she believes that she is merry, inspired and a singer.",
    "Because she believes that she is a singer.",
    "Because she believes that she is a singer.",
  ]
  expect text_of(tab, ".tally dd") == "5 | +16 | −2"
  expect text_of(tab, ".epilogue h2") == "The Double Act"
  expect text_of(tab, ".summary")
    == "The crow sang, and they are humming it still. "
      + "She has become nearly everything that you said, and has never been so happy. "
      + "You had 5 of the 7 cheeses, and the wood is a harder place to be a fox."

  tab.click("Begin another week")
  expect text_of(tab, ".tally dd") == "0 | 0 | 0" and tab.count(css("[data-keepsake]")) == 0
  expect tab.is_visible("0 of 7 smaller beliefs")
}

test "a fox who never speaks gets nothing" {
  tab = open_tab("/")
  for _ in 0..7 { finish_the_day(tab) }
  expect text_of(tab, ".moral") == "It was probably bad cheese anyway."
  expect tab.count(css(".cheeseboard .hers")) == 7
}

test "a crow who has caught the fox out isn't said to believe every word" {
  tab = open_tab("/")
  say(tab, "glossy", "hen", "Sun on her wing")
  say(tab, "dainty", "hen", "Sun on her wing")
  say(tab, "graceful", "hen", "Sun on her wing")
  finish_the_day(tab)
  say(tab, "regal", "hen", "Sun on her wing")
  say(tab, "musical", "hen", "Her morning call")
  finish_the_day(tab)
  say(tab, "humble", "hen", "Last winter")
  expect text_of(tab, ".bubble .reckoning") == "She no longer believes that she is regal."
  for _ in 0..5 { finish_the_day(tab) }
  expect tab.has_text(css(".summary"), "She keeps to the inside of the oak now.")
  expect not tab.has_text(css(".summary"), "She still believes every word.")
}

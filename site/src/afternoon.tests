import test_tabs { css, open_tab }
import ./playing { say, text_of }

with test_tabs

test "each venture names its beliefs, and reports what it does to her and to you" {
  tab = open_tab("/")
  say(tab, "glossy", "hen", "Sun on her wing")
  say(tab, "dainty", "hen", "Sun on her wing")
  say(tab, "daring", "hen", "Last winter")
  expect tab.is_visible("She has heard enough")
  tab.click("See what she does")
  expect text_of(tab, ".passage .kicker, .passage h2")
    == "Monday afternoon · a fiasco | The Borrowed Plumes"
  expect text_of(tab, ".passage .because") == "Because she believes that she is glossy and dainty."
  expect text_of(tab, ".passage .effects b") == "Her happiness −2 | Your peace +1"
  expect text_of(tab, ".cheese-news") == ""
  tab.click("And then…")
  expect text_of(tab, ".passage .kicker, .passage h2")
    == "Monday afternoon · a triumph | The Hound's Tail"
  expect text_of(tab, ".passage .because") == "Because she believes that she is daring."
  expect tab.texts(css(".passage .effects p")) == [
    "Her happiness +1 She strolls up behind the farmer's hound and pulls his tail. It is talked of in every hedge.",
    "Your peace −1 The hound cannot chase a bird, so he chases you.",
  ]
  expect text_of(tab, ".cheese-news") == "She eats the Cheddar herself."
}

test "a venture can bring the cheese, and a triumph is tomorrow's evidence" {
  tab = open_tab("/")
  say(tab, "daring", "hen", "Last winter")
  say(tab, "clever", "hen", "I loathe cheese")
  tab.click("Say no more today")
  expect text_of(tab, ".cheese-news") == "She insists that you have the Cheddar."
  tab.click("Sleep on it")
  expect text_of(tab, ".plaque.is-proved") == "inky | loud | sharp-eyed | hardy | daring | clever"
  say(tab, "solemn", "magpie", "The Dairy Raid")
  expect text_of(tab, ".bubble .reckoning")
    == "The stretch was 3 and your credit was 3: neighbors +1, comparison 0, evidence +2."
}

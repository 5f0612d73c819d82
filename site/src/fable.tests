import test_tabs { css, open_tab }
import ./flattery { plain }
import ./playing { say, score, skip_to, text_of }

with test_tabs

test "the fable and the score keep pace with the telling" {
  tab = open_tab("/")
  expect text_of(tab, ".fable .quiet") == "You have yet to speak."
  say(tab, "well-spoken", "hen", "I knew your mother")
  say(tab, "merry", "phoenix", "Her morning call")
  say(tab, "careful", "magpie", "The dairy latch")
  expect tab.texts(css(".said")) == [
    "“Madam, you are better spoken than the farmer's hen. I knew your mother, and she was just the same.”",
    "“Madam, you are merrier than the phoenix herself. I have heard you from three fields away.”",
    "“Madam, you are more careful than your cousin the magpie. I watched you lift the dairy latch.”",
  ]
  expect text_of(tab, ".outcome b") == "She believes it. | Too far. | She believes it."

  tab.click("See what she does")
  tab.click("Just watch")
  expect text_of(tab, ".fable h4") == "The Daily News" and text_of(tab, ".fate") == ""
  expect score(tab) == "0 | +1 | −1" and tab.count(css(".at_stake")) == 1
  tab.click("And then…")
  expect text_of(tab, ".fable h4") == "The Daily News | The Inspection"
  expect score(tab) == "0 | +2 | −2"

  tab.click("Sleep on it")
  say(tab, "clever", "owl", "The Inspection")
  say(tab, "merry", "nightingale", "The Daily News")
  tab.click("See what she does")
  tab.click("Just watch")
  tab.click("And then…")
  expect score(tab) == "1 | +6 | −7"
  expect text_of(tab, ".fate")
    == "She eats the Cheddar herself. | You flattered the Edam out of her beak."
  expect text_of(tab, ".hers span") == "Mon" and text_of(tab, ".yours span") == "Tue"
  expect tab.count(css(".to_come")) == 5
}

test "the bubble and the fable give a confession, her reaction and what she no longer believes" {
  tab = open_tab("/")
  skip_to(tab, [:flatter(plain(:well_spoken)), :own_up(:well_spoken)])
  expect tab.texts(css(".bubble p")) == [
    "You own up",
    "“Madam, I flattered you. You are not well-spoken.”",
    "Not well-spoken. So that is why they say pardon.",
    "She no longer believes that she is well-spoken.",
  ]
  expect tab.count(css(".crow.crestfallen")) == 1

  say(tab, "glossy", "hen", "Sun on her wing")
  expect text_of(tab, ".outcome b") == "She believes it. | You own up. | She believes it."
  expect tab.texts(css(".exchange"))[1]
    == "“Madam, I flattered you. You are not well-spoken.” "
      + "You own up. She thinks, “Not well-spoken. So that is why they say pardon.” "
      + "She no longer believes that she is well-spoken."
}

import test_tabs { open_tab }
import ./playing { finish_the_day, say, text_of }

with test_tabs

test "even what she knows can be put too badly, and putting it well calms her again" {
  tab = open_tab("/")
  tab.click("inky")
  expect text_of(tab, ".stretch") == "She accepts this already."
  say(tab, "inky", "phoenix", "The dairy latch")
  expect text_of(tab, ".bubble .verdict") == "Too far" and tab.is_visible("Suspicion 1")
  expect text_of(tab, ".bubble .thought") == "I am inky, but that is no way to prove it."
  expect text_of(tab, ".bubble .reckoning")
    == "The stretch was 0 and your credit was −3: neighbors +1, comparison −3, evidence −1."
  say(tab, "inky", "hen", "Sun on her wing")
  expect text_of(tab, ".bubble .thought") == "I know that I am inky. At least he is honest."
  expect tab.is_visible("Pleasure 1 of 5") and tab.is_visible("Suspicion 0")
}

test "she wakes thinking of a quiet day, of a fiasco, or of what made her suspicious" {
  tab = open_tab("/")
  finish_the_day(tab)
  expect text_of(tab, ".bubble") == "That fox is looking at my Edam."
  for quality in ["glossy", "dainty"] { say(tab, quality, "hen", "Sun on her wing") }
  finish_the_day(tab)
  expect text_of(tab, ".bubble")
    == "They don't understand what it is to be dainty. Only the fox does."
  for _ in 0..2 { say(tab, "wise", "hen", "The dairy latch") }
  finish_the_day(tab)
  expect tab.is_visible("Suspicion 1")
  expect text_of(tab, ".bubble")
    == "I have been going over what that fox said. He shan't have this Red Leicester."
}

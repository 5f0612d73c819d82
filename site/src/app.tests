import test_tabs { open_tab }
import ./playing { say, score, text_of }

with test_tabs

test "the Monday that README.md shows plays as shown" {
  tab = open_tab("/")
  say(tab, "glossy", "peacock", "Sun on her wing")
  expect text_of(tab, ".bubble .thought")
    == "Well, I am inky. And glossy is only a matter of standing in the light."
  say(tab, "careful", "magpie", "The dairy latch")
  expect text_of(tab, ".bubble .reckoning")
    == "The stretch was 2 and your credit was 4: neighbors +3, comparison 0, evidence +1."
  expect tab.is_visible("Pleasure 5 of 5")
  expect tab.is_visible("And down comes the Cheddar. You can't flatter with your mouth full.")
  tab.click("See what she does")
  expect text_of(tab, ".plans h3") == "The Promenade | The Inspection"
  tab.click("Just watch")
  tab.click("And then…")
  expect score(tab) == "1 | +2 | 0"
}

test "nothing that's clicked at random breaks the page" {
  set_time_limit(120s)
  open_tab("/").run_random_steps(60)
}

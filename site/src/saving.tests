// What a damaged save costs, and what the page says about it.
import json
import test_tabs { BrowserTab, css }
import ./flattery { plain }
import ./notebook { Notebook }
import ./playing { open_with_save, say, text_of }

with test_tabs

fn two_morals_and_a_move() -> Text {
  json.encode(Notebook { moves: [:flatter(plain(:glossy))], morals: [:sour_grapes, :fair_trade] })
}

fn morals_in_the_book(tab: BrowserTab) -> Set<Text> {
  tab.click("Morals")
  titles = tab.texts(css(".guide dt:not(.unlearned)"))
  expect text_of(tab, ".found") == "You have found {titles.size} of 10."
  tab.click("Close")
  Set.of(titles)
}

test "a move that can't be read costs the week, and no moral" {
  damaged = two_morals_and_a_move().replace(`],"morals"`, `,"dance"],"morals"`)
  tab = open_with_save(damaged)
  expect morals_in_the_book(tab) == Set.of(["Sour Grapes", "Fair Trade"])
  expect text_of(tab, ".today span") == "Mon" and tab.is_visible("3 compliments left")
  expect text_of(tab, ".lost-save")
    == "Your saved week couldn't be read, so the fable begins again."

  say(tab, "glossy", "hen", "Sun on her wing")
  tab.reload()
  expect text_of(tab, ".lost-save") == "" and tab.is_visible("2 compliments left")
  expect morals_in_the_book(tab) == Set.of(["Sour Grapes", "Fair Trade"])
  expect tab.stored(:local, "ladder-of-compliments.unread") == damaged
}

test "a moral that can't be read costs neither the week nor another moral" {
  tab = open_with_save(two_morals_and_a_move().replace("fair_trade", "free_lunch"))
  expect morals_in_the_book(tab) == Set.of(["Sour Grapes"])
  expect text_of(tab, ".today span") == "Mon" and text_of(tab, ".plaque.is-believed") == "glossy"
  expect tab.is_visible("Pleasure 1 of 5") and tab.is_visible("2 compliments left")
  expect text_of(tab, ".lost-save") == "A saved moral couldn't be read."
}

test "a save that's cut off in its first move can't be read at all" {
  tab = open_with_save(two_morals_and_a_move().first_bytes(40))
  expect morals_in_the_book(tab).is_empty()
  expect text_of(tab, ".today span") == "Mon" and tab.is_visible("3 compliments left")
  expect text_of(tab, ".lost-save")
    == "Your saved week and morals couldn't be read, so the fable begins again."
}

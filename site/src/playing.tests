// What the page tests share: reaching the save, pressing buttons, and reading the page.
import json
import test_tabs { BrowserTab, css, open_blank_tab, open_tab, wait }
import ./compliments { Compliment }
import ./flattery { opera_mornings }
import ./foxes { Find }
import ./model { Deed }
import ./moves { Move }
import ./notebook { Notebook }
import ./ventures { Venture }
import ./words

// This is typed apart from the page's own constant, since a new key would lose everyone's save.
const key = "ladder-of-compliments"

pub fn saved_text(tab: BrowserTab) -> Text? { tab.stored(:local, key) }

// This is where a damaged save goes, once the page has saved over it.
pub fn text_set_aside(tab: BrowserTab) -> Text? { tab.stored(:local, "{key}.unread") }

// Saves as another tab would. The page doesn't hear of that if it's frozen in the background.
pub fn save_text(tab: BrowserTab, text: Str, is_heard: Bool = true) {
  tab.store(:local, key, text, is_heard: is_heard)
}

// Puts the page where these moves lead, as if another tab had made them.
pub fn skip_to(tab: BrowserTab, moves: [Move]) { save_text(tab, json.encode(Notebook { moves })) }

// Goes on through the afternoon that was found, as far as the deed that the fox meddled in.
pub fn skip_to_the_meddling(tab: BrowserTab, find: Find<Venture>) -> Deed {
  skip_to(tab, find.moves)
  for deed in find.deeds {
    if deed.trick != :honest { return deed }
    tab.click("And then…")
  }

  panic("he didn't meddle that afternoon")
}

// Saves these moves without the page hearing of it.
pub fn play_elsewhere(tab: BrowserTab, moves: [Move]) {
  save_text(tab, json.encode(Notebook { moves }), is_heard: false)
}

pub fn open_with_save(text: Str) -> BrowserTab {
  tab = open_blank_tab()
  save_text(tab, text)
  tab.visit("/")
  tab
}

pub fn compose(tab: BrowserTab, quality: Str, comparison: Str, evidence: Str) {
  tab.click(quality)
  tab.click(comparison)
  tab.click(evidence)
}

pub fn say(tab: BrowserTab, quality: Str, comparison: Str, evidence: Str) {
  compose(tab, quality, comparison, evidence)
  tab.click("Say it")
}

pub fn say_all(tab: BrowserTab, compliments: [Compliment]) {
  for said in compliments {
    say(tab, words.name_of(said.quality), said.comparison.name, words.label_of(said.evidence))
  }
}

// Without the pause, two taps that fell on the same spot would be one double tap.
pub fn press(tab: BrowserTab, target: Str, by_touch: Bool) {
  if not by_touch { return tab.click(target) }
  wait(1s)
  tab.tap(target)
}

// Goes on to her plans, or to the afternoon if she has none.
pub fn end_the_morning(tab: BrowserTab, by_touch: Bool = false) {
  if tab.is_visible("See what she does") { return press(tab, "See what she does", by_touch) }
  is_silent = tab.is_visible("3 compliments left")
  press(tab, "Say no more today", by_touch)
  if is_silent { press(tab, "Say nothing", by_touch) }
}

// Goes from the morning to the afternoon's first venture.
pub fn begin_the_afternoon(tab: BrowserTab, choice: Str = "Just watch", by_touch: Bool = false) {
  end_the_morning(tab, by_touch: by_touch)
  if choice != "Just watch" or tab.is_visible(choice) { press(tab, choice, by_touch) }
}

// Sits through the rest of the afternoon, and goes on to the next morning or to the moral.
pub fn end_the_afternoon(tab: BrowserTab) {
  while tab.is_visible("And then…") { tab.click("And then…") }
  tab.click(if tab.is_visible("Sleep on it") { "Sleep on it" } else { "Read the moral" })
}

pub fn finish_the_day(tab: BrowserTab, choice: Str = "Just watch") {
  begin_the_afternoon(tab, choice: choice)
  end_the_afternoon(tab)
}

// Plays up to The Opera through the page, but for the last compliment, which can wait.
pub fn open_on_wednesday() -> BrowserTab {
  tab = open_tab("/")
  for morning in opera_mornings[..2] {
    say_all(tab, morning)
    finish_the_day(tab)
  }

  say_all(tab, opera_mornings[2][..2])
  tab
}

pub fn call_her_a_singer(tab: BrowserTab) { say_all(tab, opera_mornings[2][2..]) }

pub fn text_of(tab: BrowserTab, selector: Str) -> Text { tab.texts(css(selector)).join(" | ") }

// Gives the fox's cheeses, her happiness and his peace.
pub fn score(tab: BrowserTab) -> Text { text_of(tab, ".tally dd") }

// This is what a screen reader is told of a quality: its theme, and its mark on the ladder.
pub fn description_of(tab: BrowserTab, quality: Str) -> Text? {
  tab.attribute(quality, "aria-description")
}

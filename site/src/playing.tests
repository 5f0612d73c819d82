// Steps that several files of page tests take.
import json
import test_tabs { BrowserTab, css, open_blank_tab }
import ./notebook { Notebook }
import ./week { Move }

// Puts the page where these moves lead, as if another tab had made them.
pub fn skip_to(tab: BrowserTab, moves: [Move]) {
  tab.store(:local, "ladder-of-compliments", json.encode(Notebook { moves }))
}

// Saves these moves without the page hearing of it, as when its tab is frozen in the background.
pub fn play_elsewhere(tab: BrowserTab, moves: [Move]) {
  tab.store(:local, "ladder-of-compliments", json.encode(Notebook { moves }), is_heard: false)
}

pub fn open_with_save(text: Str) -> BrowserTab {
  tab = open_blank_tab()
  tab.store(:local, "ladder-of-compliments", text)
  tab.visit("/")
  tab
}

pub fn compose(tab: BrowserTab, quality: Str, comparison: Str, evidence: Str) {
  tab.click(quality)
  tab.click(comparison)
  tab.click(evidence)
}

pub fn say(tab: BrowserTab, quality: Str, comparison: Str, evidence: Str) {
  compose(tab, quality, comparison, evidence)
  tab.click("Say it")
}

pub fn text_of(tab: BrowserTab, selector: Str) -> Text { tab.texts(css(selector)).join(" | ") }

// Sits through the afternoon, and goes on to the next morning or to the moral.
pub fn finish_the_day(tab: BrowserTab, choice: Str = "Just watch") {
  tab.click(
    if tab.is_visible("Say no more today") { "Say no more today" } else { "See what she does" }
  )
  if tab.is_visible("Say nothing") { tab.click("Say nothing") }
  if choice != "Just watch" or tab.is_visible(choice) { tab.click(choice) }
  while tab.is_visible("And then…") { tab.click("And then…") }
  tab.click(if tab.is_visible("Sleep on it") { "Sleep on it" } else { "Read the moral" })
}

// Steps that several files of page tests take.
import test_tabs { BrowserTab, css }

pub fn compose(tab: BrowserTab, quality: Str, comparison: Str, evidence: Str) {
  tab.click(quality)
  tab.click(comparison)
  tab.click(evidence)
}

pub fn say(tab: BrowserTab, quality: Str, comparison: Str, evidence: Str) {
  compose(tab, quality, comparison, evidence)
  tab.click("Say it")
}

pub fn text_of(tab: BrowserTab, selector: Str) -> Text { tab.texts(css(selector)).join(" | ") }

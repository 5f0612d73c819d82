import test_tabs { BrowserTab, css, open_tab }
import ./playing { open_with_save, say, text_of }

with test_tabs

fn open_after_three_truths() -> BrowserTab {
  tab = open_tab("/")
  say(tab, "glossy", "hen", "Sun on her wing")
  say(tab, "careful", "hen", "The dairy latch")
  say(tab, "well-spoken", "hen", "Her morning call")
  tab
}

test "her plans are listed in order, and outlast a double click and a reload" {
  tab = open_after_three_truths()
  tab.double_click("See what she does")
  for _ in 0..2 {
    expect text_of(tab, ".plans h3") == "The Promenade | The Daily News | The Inspection"
    expect text_of(tab, ".beliefs em") == "glossy | well-spoken | careful"
    expect tab.texts(css(".outlook"))
      == List.filled(3, "Headed for a triumph, and wouldn't win the cheese.")
    expect text_of(tab, ".tally dd") == "0 | 0 | 0" and text_of(tab, ".at_stake span") == "Mon"
    expect text_of(tab, ".fable h4, .fable .fate") == "" and tab.is_disabled("merry")
    tab.reload()
  }

  tab.click("Just watch")
  tab.reload()
  expect text_of(tab, ".passage h2") == "The Promenade"
  for _ in 0..2 { tab.click("And then…") }
  expect text_of(tab, ".tally dd") == "0 | +3 | −1"
}

// This is how the page saved that afternoon before there were any plans.
const old_save = """
  \{"moves":[
    \{"flatter":\{"quality":"glossy","comparison":"hen","evidence":\{"sight":"looks"}}},
    \{"flatter":\{"quality":"careful","comparison":"hen","evidence":\{"sight":"wits"}}},
    \{"flatter":\{"quality":"well_spoken","comparison":"hen","evidence":\{"sight":"voice"}}},
    "let_her_go"
  ],"morals":["duet"]}
  """

test "an afternoon that was saved before there were plans opens as already watched" {
  tab = open_with_save(old_save)
  expect text_of(tab, ".passage h2") == "The Promenade" and not tab.is_visible("Just watch")
  for _ in 0..2 { tab.click("And then…") }
  expect text_of(tab, ".tally dd") == "0 | +3 | −1"
}

test "the plans say which venture would win the cheese" {
  tab = open_tab("/")
  say(tab, "well-spoken", "hen", "Her morning call")
  say(tab, "daring", "hen", "Last winter")
  say(tab, "mighty", "hen", "I loathe cheese")
  tab.click("See what she does")
  expect text_of(tab, ".plans h3") == "The Daily News | The Duel"
  expect text_of(tab, ".beliefs em") == "well-spoken | daring and mighty"
  expect tab.texts(css(".outlook")) == [
    "Headed for a triumph, and wouldn't win the cheese.",
    "Headed for a fiasco, and would win the cheese.",
  ]
}

test "one Enter too many chooses nothing" {
  tab = open_after_three_truths()
  for _ in 0..3 { tab.press("enter") }
  expect tab.is_focused(css(".plans h2"))
  tab.press("tab")
  tab.press("enter")
  expect text_of(tab, ".passage h2") == "The Promenade" and tab.is_focused("And then…")
}

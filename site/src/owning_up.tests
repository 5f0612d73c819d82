import test_tabs { BrowserTab, css, open_tab }
import ./flattery { plain, up_to_the_opera, watch }
import ./playing { description_of, finish_the_day, saved_text, say, score, skip_to, text_of }

with test_tabs

fn own_up(tab: BrowserTab, quality: Str) {
  tab.click(quality)
  tab.click("Own up")
}

// Gives the page's reason, having seen that the button is disabled and that nothing was saved.
fn refusal_of(tab: BrowserTab, quality: Str) -> Text {
  saved = saved_text(tab)
  tab.click(quality)
  expect tab.is_disabled("Own up") and saved_text(tab) == saved
  text_of(tab, "#terms-of-owning-up")
}

fn open_with_her_dainty() -> BrowserTab {
  tab = open_tab("/")
  say(tab, "glossy", "hen", "Sun on her wing")
  say(tab, "dainty", "hen", "Sun on her wing")
  tab
}

fn open_after_the_plumes() -> BrowserTab {
  tab = open_with_her_dainty()
  finish_the_day(tab)
  tab
}

test "it's offered for just what she believes, and that can still be praised" {
  tab = open_with_her_dainty()
  expect not tab.is_visible("Own up")
  for quality in ["merry", "mighty", "a singer"] {
    tab.click(quality)
    expect not tab.is_visible("Own up")
  }

  tab.click("dainty")
  expect tab.is_visible("Own up")
    and text_of(tab, "#terms-of-owning-up")
      == "Admit that she isn't dainty. It uses a compliment, and lowers her suspicion by up to 2."
  tab.click("hen")
  tab.click("Sun on her wing")
  tab.press_in("Sun on her wing", "enter")
  expect text_of(tab, ".bubble .verdict") == "She is reassured"
}

test "the ladder, her finery and her plans follow, and the opposite stays ruled out" {
  tab = open_with_her_dainty()
  expect tab.count(css(".worn")) == 2
  own_up(tab, "dainty")
  for round in 0..2 {
    if round > 0 { tab.reload() }
    expect tab.is_visible("Pleasure 2 of 5") and tab.is_visible("Suspicion 0")
    expect tab.is_visible("She has heard enough") and tab.count(css(".worn")) == 1
    expect description_of(tab, "dainty") == "looks, one step away"
    expect description_of(tab, "mighty") == "spirit, ruled out"
    expect text_of(tab, ".bubble .reckoning") == "She no longer believes that she is dainty."
  }

  tab.click("See what she does")
  expect text_of(tab, ".plans h3") == "The Promenade"
  tab.click("Just watch")
  expect score(tab) == "0 | +1 | +1"
}

test "he owns up once a morning, and praising it again brings no second venture" {
  tab = open_after_the_plumes()
  tab.click("dainty")
  tab.double_click("Own up")
  expect tab.is_visible("2 compliments left")
  expect refusal_of(tab, "glossy") == "You can't, since you have owned up once today."
  say(tab, "dainty", "peacock", "They all admire you")
  expect text_of(tab, ".bubble .verdict") == "She believes it" and tab.is_visible("Pleasure 3 of 6")
  tab.reload()
  expect refusal_of(tab, "dainty") == "You can't, since you have owned up once today."
  tab.click("Say no more today")
  expect tab.is_visible("Nothing happens") and score(tab) == "0 | −2 | +1"
  expect text_of(tab, ".fable .because") == "Because she believes that she is glossy and dainty."
}

test "it lowers her suspicion by 2" {
  tab = open_after_the_plumes()
  say(tab, "regal", "hen", "Sun on her wing")
  say(tab, "mighty", "hen", "Last winter")
  expect tab.is_visible("Suspicion 3")
  own_up(tab, "glossy")
  expect tab.is_visible("Suspicion 1")
}

test "a morning of only owning up isn't silent, and he can do it again the next day" {
  tab = open_after_the_plumes()
  own_up(tab, "glossy")
  expect not tab.is_visible("You have yet to speak.")
  tab.click("Say no more today")
  expect tab.count(css("dialog")) == 0 and tab.is_visible("Nothing happens")
  tab.click("Sleep on it")
  own_up(tab, "dainty")
  expect text_of(tab, ".plaque.is-believed") == ""
  finish_the_day(tab)
  expect not tab.is_visible("You said nothing.")
  finish_the_day(tab)
  expect tab.is_visible("You said nothing.")
}

test "she won't hear it of what's proved, and it can calm her enough to meddle" {
  tab = open_tab("/")
  say(tab, "glossy", "hen", "Sun on her wing")
  say(tab, "careful", "hen", "The dairy latch")
  say(tab, "well-spoken", "hen", "Her morning call")
  finish_the_day(tab, choice: "Spoil The Inspection")
  for quality in ["glossy", "inky"] {
    expect refusal_of(tab, quality)
      == "You can't, since she has seen it proved that she is {quality}."
  }

  say(tab, "merry", "hen", "The Daily News")
  say(tab, "regal", "hen", "Sun on her wing")
  expect tab.is_visible("Suspicion 2")
  own_up(tab, "careful")
  expect tab.is_visible("Suspicion 0")
  finish_the_day(tab, choice: "Spoil The Impressions")
  expect score(tab) == "2 | −2 | +2"
}

test "a rigged triumph is proof too" {
  tab = open_tab("/")
  say(tab, "glossy", "peacock", "They all admire you")
  say(tab, "dainty", "peacock", "I knew your mother")
  finish_the_day(tab, choice: "Rig The Borrowed Plumes")
  expect refusal_of(tab, "dainty") == "You can't, since she has seen it proved that she is dainty."
}

test "a singer won't hear that she isn't one, but can lose her crown" {
  tab = open_tab("/")
  skip_to(tab, up_to_the_opera + watch)
  say(tab, "graceful", "hen", "Sun on her wing")
  say(tab, "regal", "hen", "Sun on her wing")
  expect refusal_of(tab, "a singer")
    == "You can't, since she will never hear that she isn't a singer."
  crown = css(".worn[d^='M 6 -134']")
  expect tab.count(crown) == 1
  own_up(tab, "regal")
  expect tab.count(crown) == 0
  tab.click("See what she does")
  expect text_of(tab, ".plans h3") == "Swan Lake | The Encore"
  tab.click("Just watch")
  tab.click("And then…")
  expect score(tab) == "4 | −4 | −4"
}

test "a singer keeps her last seven smaller beliefs, until she has one to spare" {
  tab = open_tab("/")
  skip_to(tab, up_to_the_opera + watch)
  expect refusal_of(tab, "musical")
    == "You can't, since a singer needs 7 smaller beliefs, and she has none to spare."
  say(tab, "graceful", "hen", "Sun on her wing")
  own_up(tab, "musical")
  expect text_of(tab, ".plaque.is-believed") == "graceful | radiant | a singer"
}

test "the keyboard reaches it from the ladder, and goes on to the next thing to do" {
  (said, next) = each((1, css("#ladder")), (2, css(".passage button")))
  tab = open_tab("/")
  skip_to(tab, [:flatter(plain(:glossy))])
  if said == 2 { say(tab, "daring", "hen", "Last winter") }
  tab.press_in("glossy", "space")
  for _ in 0..2 { tab.press("tab") }
  expect tab.is_focused("Own up")
  tab.press(each("enter", "space"))
  expect text_of(tab, ".bubble .verdict") == "You own up" and tab.is_focused(next)
}

import test_tabs { css, open_tab }
import ./playing { compose, finish_the_day, say, text_of }

with test_tabs

test "reading the rules doesn't disturb a half-made compliment" {
  tab = open_tab("/")
  compose(tab, "glossy", "hen", "Sun on her wing")
  tab.click("How to flatter")
  expect tab.is_visible("Keep your story straight")
  tab.press("escape")
  expect not tab.is_visible("Keep your story straight") and not tab.is_disabled("Say it")
}

test "the rules explain what's ruled out, and list every pair of opposites" {
  tab = open_tab("/")
  tab.click("How to flatter")
  expect tab.has_text(css("dialog"), "its opposite is ruled out for the week")
  expect tab.has_text(css("dialog"), "her feathers give no warning of them")
  expect tab.texts(css(".opposites li")) == [
    "careful and daring",
    "dainty and mighty",
    "merry and solemn",
    "regal and humble",
    "“They all admire you” and “Only I admire you”",
    "“I knew your mother” and “You're my first crow”",
    "“I loathe cheese” and “I adore cheese”",
  ]
}

test "the rules say what a denied fib costs, and what it spares" {
  tab = open_tab("/")
  tab.click("How to flatter")
  expect tab.has_text(
    css("dialog"),
    "Denying a fib shakes every belief that it was told for, even one that also had true evidence, "
      + "unless a triumph has proved it or she thinks that she can sing.",
  )
}

test "the rules give the price of meddling, and what it is to be found out" {
  tab = open_tab("/")
  tab.click("How to flatter")
  for phrase in [
    "You can't meddle while her suspicion is 2 or more, or once she has found you out.",
    "it's a triumph, with happiness +2 and peace −1",
    "it's a fiasco, with happiness −2 and peace +1",
    "her suspicion rises by 2.",
    "Her suspicion becomes 3, and her happiness falls by 3 for each venture",
    "only an unspoiled Ballad of the Fox counts as singing well",
  ] {
    expect tab.has_text(css("dialog"), phrase)
  }
}

test "the rules say what owning up does, and when she won't hear it" {
  tab = open_tab("/")
  tab.click("How to flatter")
  for phrase in [
    "She stops believing it, and her suspicion falls by 2, stopping at 0.",
    "you can do it once a morning",
    "She won't hear it of anything that she has seen proved, or of “a singer”.",
    "any of her last 7 smaller beliefs",
    "Its opposite stays ruled out.",
  ] {
    expect tab.has_text(css("dialog"), phrase)
  }
}

test "starting over asks first" {
  tab = open_tab("/")
  say(tab, "glossy", "hen", "Sun on her wing")
  tab.click("Start over")
  tab.click("Stay here")
  expect text_of(tab, ".plaque.is-believed") == "glossy"
  tab.click("Start over")
  tab.click("Go back")
  expect text_of(tab, ".plaque.is-believed") == "" and tab.is_visible("3 compliments left")
}

test "a moral is kept from week to week, and is counted once" {
  tab = open_tab("/")
  for _ in 0..2 {
    for _ in 0..7 { finish_the_day(tab) }
    expect tab.is_visible("Morals found: 1 of 10")
    tab.click("Begin another week")
    tab.click("Begin again")
  }

  tab.reload()
  tab.click("Morals")
  expect text_of(tab, ".learned") == "It was probably bad cheese anyway."
  expect tab.count(css("dd.unlearned")) == 9
}

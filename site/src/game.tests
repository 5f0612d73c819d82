import json
import test_tabs { BrowserTab, css, open_tab }
import ./flattery { plain }
import ./notebook { Notebook }
import ./playing {
  compose, finish_the_day, play_elsewhere, saved_text, say, score, skip_to, text_of,
}

with test_tabs

test "she remembers across a reload" {
  tab = open_tab("/")
  say(tab, "glossy", "hen", "I loathe cheese")
  finish_the_day(tab)
  tab.reload()
  expect text_of(tab, ".today span") == "Tue" and score(tab) == "0 | +1 | +1"
  say(tab, "daring", "hen", "I adore cheese")
  expect text_of(tab, ".bubble .verdict") == "A contradiction"
}

test "two tabs flatter the same crow" {
  first = open_tab("/")
  second = open_tab("/")
  compose(second, "daring", "hen", "Last winter")
  say(first, "careful", "hen", "The dairy latch")
  expect second.is_visible("2 compliments left") and second.is_disabled("Say it")
  say(second, "daring", "hen", "Last winter")
  expect text_of(first, ".bubble .verdict") == "A contradiction"
}

test "a question that was left open doesn't throw away a later morning" {
  first = open_tab("/")
  second = open_tab("/")
  second.click("Say no more today")
  finish_the_day(first)
  second.click("Say nothing")
  expect first.is_visible("Pleasure 0 of 6")
}

test "a question that was left open doesn't cut short a morning that has since begun" {
  first = open_tab("/")
  second = open_tab("/")
  second.click("Say no more today")
  say(first, "glossy", "hen", "Sun on her wing")
  second.click("Say nothing")
  expect first.is_visible("2 compliments left")
}

test "a tab that was left on last week's moral doesn't erase this week" {
  tab = open_tab("/")
  for _ in 0..7 { finish_the_day(tab) }
  play_elsewhere(tab, [:flatter(plain(:glossy)), :let_her_go, :sleep])
  tab.click("Begin another week")
  tab.click("Begin again")
  expect text_of(tab, ".today span") == "Tue"
}

fn silent_days(count: Int) -> List<Move> {
  var silence = List<Move>()
  for _ in 0..count { silence.extend([:let_her_go, :sleep]) }
  silence
}

const cheese_won: List<Move> = [
  :flatter(plain(:glossy, comparison: :peacock)),
  :flatter(plain(:careful, comparison: :owl)),
]

// Each way to change the save, as the week that it starts from and the presses that it takes.
const ways_to_save: List<(List<Move>, List<Text>)> = [
  ([], ["daring", "hen", "Last winter", "Say it"]),
  ([], ["Say no more today", "Say nothing"]),
  (cheese_won[..1], ["Say no more today"]),
  (cheese_won[..1], ["glossy", "Own up"]),
  (cheese_won[..1] + [:flatter(plain(:daring))], ["glossy", "Own up"]),
  (cheese_won, ["See what she does"]),
  (cheese_won + [:end_morning], ["Just watch"]),
  (cheese_won + [:end_morning], ["Spoil The Promenade"]),
  ([:let_her_go], ["Sleep on it"]),
  (silent_days(6) + [:let_her_go], ["Read the moral"]),
  (silent_days(7), ["Begin another week", "Begin again"]),
  (cheese_won, ["Start over", "Go back"]),
]

test "no press changes a week that it wasn't meant for, and the page catches up" {
  set_time_limit(120s)
  (seen, presses) = ways_to_save[each(0..ways_to_save.size)]
  morning: List<Move> = silent_days(each(0, 2)) + [:flatter(plain(:well_spoken))]
  newer = if each(false, true) { morning + [:let_her_go] } else { morning }
  tab = open_tab("/")
  skip_to(tab, seen)
  for label in presses[..presses.size - 1] { tab.click(label) }

  // A tab that hears the news redraws its buttons, but an open question stays.
  if tab.count(css("dialog")) > 0 and each(false, true) {
    skip_to(tab, newer)
  } else {
    play_elsewhere(tab, newer)
  }

  tab.click(presses[presses.size - 1])
  expect saved_text(tab) == json.encode(Notebook { moves: newer })
  expect tab.count(css(".said")) == 1 and tab.has_text(css(".said"), "better spoken")
}

test "a double click says a compliment once" {
  tab = open_tab("/")
  compose(tab, "glossy", "hen", "Sun on her wing")
  tab.double_click("Say it")
  expect tab.count(css(".said")) == 1
}

const three_ventures: List<Move> = [
  :flatter(plain(:glossy)),
  :flatter(plain(:careful)),
  :flatter(plain(:well_spoken)),
  :let_her_go,
]

// These presses save nothing, but they move the story on or put a question.
const other_ways_on: List<(List<Move>, List<Text>)> = [
  (three_ventures, ["And then…"]),
  (three_ventures, ["And then…", "And then…"]),
  (silent_days(6) + three_ventures, ["And then…", "And then…"]),
  ([], ["Say no more today"]),
  (silent_days(7), ["Begin another week"]),
  (cheese_won, ["Start over"]),
]

fn open_at(seen: [Move], presses: [Text], browser: Str, window: (Int, Int)) -> BrowserTab {
  tab = open_tab("/", browser: browser)
  tab.resize(window.0, window.1)
  skip_to(tab, seen)
  for label in presses { tab.click(label) }
  tab
}

test "a double click on any button that moves the story on does just what one click does" {
  set_time_limit(5m)
  ways = ways_to_save + other_ways_on
  (seen, presses) = ways[each(0..ways.size)]
  window = each((1366, 768), (390, 750))
  last = presses.size - 1
  once = open_at(seen, presses, "once", window)
  twice = open_at(seen, presses[..last], "twice", window)
  twice.double_click(presses[last])
  expect twice.screen() == once.screen()
  expect saved_text(twice) == saved_text(once)
}

test "separate clicks and keys each move the story on, however quickly they come" {
  tab = open_tab("/")
  skip_to(tab, three_ventures)
  key = each("", "enter", "space")
  for label in ["And then…", "And then…", "Sleep on it"] {
    if key == "" { tab.click(label) } else { tab.press_in(label, key) }
  }

  expect text_of(tab, ".today span") == "Tue"
}

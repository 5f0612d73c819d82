// What has to stay in sight, whatever the window's shape.
import json
import test_tabs { BoundingBox, BrowserTab, css, open_blank_tab, open_tab }
import ./flattery { fibbing, meddle_in, opera_mornings, plain, up_to_the_opera }
import ./foxes
import ./moves { Move }
import ./playing {
  begin_the_afternoon, compose, press, save_text, say, say_all, score, skip_to,
  skip_to_the_meddling, text_of,
}

with test_tabs

// Phones both ways up, laptops, and the tightest window on each side of the layout's breakpoints.
const windows: List<(Int, Int)> = [
  (320, 576), (375, 553), (390, 750), (667, 331), (844, 390), (660, 576), (864, 576), (865, 576),
  (865, 704), (1280, 560), (1366, 650),
]

// By Friday there are seven triumphs to cite, which makes the choices take more room.
const until_friday: List<Move> = [
  :flatter(plain(:glossy)),
  :flatter(plain(:well_spoken)),
  :flatter(plain(:daring)),
  :let_her_go,
  :sleep,
  :flatter(plain(:merry)),
  :flatter(plain(:clever)),
  :let_her_go,
  :sleep,
  :flatter(plain(:eloquent)),
  :let_her_go,
  :sleep,
  :flatter(fibbing(:generous, :loathe_cheese)),
  :let_her_go,
  :sleep,
]

fn open_on_friday(width: Int, height: Int) -> BrowserTab {
  tab = open_tab("/")
  tab.resize(width, height)
  skip_to(tab, until_friday)
  expect tab.count(css(".fresh")) == 7
  tab
}

fn is_on_screen(box: BoundingBox, height: Int) -> Bool {
  box.y > -1.0 and box.y + box.height < F64(height + 1)
}

test "the fox can read her feathers before he speaks, and her verdict afterward" {
  set_time_limit(5m)
  (width, height) = windows[each(0..windows.size)]
  tab = open_on_friday(width, height)
  for quality in ["dainty", "wise", "mighty"] {
    compose(tab, quality, "hen", "I adore cheese")
    expect tab.bounding_boxes(css(".crow, .tell")).any(box => is_on_screen(box, height))
    tab.click("Say it")
    expect is_on_screen(tab.bounding_box(css(".bubble")), height)
  }

  expect tab.is_visible("She has heard enough")
}

test "the notice of a damaged save is in sight, wherever the page had been scrolled to" {
  set_time_limit(5m)
  (width, height) = windows[each(0..windows.size)]
  tab = open_on_friday(width, height)
  tab.click("I adore cheese")
  save_text(tab, "damaged", is_heard: false)
  tab.reload()
  expect is_on_screen(tab.bounding_box(css(".lost-save")), height)
}

fn press_and_look(tab: BrowserTab, key: Str, times: Int, height: Int) {
  for _ in 0..times {
    tab.press(key)
    focused = tab.bounding_box(css(":focus"))
    expect is_on_screen(focused, height)
    expect not tab.bounding_boxes(css(".scene, .mouth")).any(panel => panel.overlaps(focused))
  }
}

test "whatever the keyboard reaches is in sight, and clear of the pinned panels" {
  set_time_limit(5m)
  (width, height) = windows[each(0..windows.size)]
  tab = open_on_friday(width, height)
  compose(tab, "sharp-eyed", "magpie", "You're my first crow")

  // This goes back from the evidence to the top of the ladder, and then forward again.
  press_and_look(tab, "up", 14, height)
  press_and_look(tab, "shift+tab", 3, height)
  press_and_look(tab, "down", 21, height)
  press_and_look(tab, "tab", 3, height)
  press_and_look(tab, "down", 16, height)
}

test "the keyboard reaches Own up in sight, with its terms, and then her reaction is in sight" {
  set_time_limit(5m)
  (width, height) = windows[each(0..windows.size)]
  tab = open_on_friday(width, height)
  say(tab, "graceful", "hen", "Sun on her wing")
  tab.press_in("graceful", "space")
  press_and_look(tab, "tab", 2, height)
  expect tab.is_focused("Own up") and not tab.overflows_horizontally(css("html"))
  expect is_on_screen(tab.bounding_box(css("#terms-of-owning-up")), height)
  tab.press("enter")
  expect tab.has_text(css(".bubble"), "You are not graceful.")
  expect is_on_screen(tab.bounding_box(css(".bubble")), height)
}

test "on a phone everything fits, and she stays in view while the fox chooses" {
  tab = open_tab("/")
  tab.resize(360, 740)
  compose(tab, "glossy", "peacock", "I adore cheese")
  expect tab.bounding_box(css(".crow")).y >= 0.0
  expect not tab.overflows_horizontally(css("html"))
  tab.click("Say it")
  say(tab, "daring", "eagle", "Last winter")
  tab.click("See what she does")
  expect not tab.overflows_horizontally(css("html"))
  tab.click("Just watch")
  expect tab.bounding_box(css(".scene")).y >= 0.0
  expect not tab.overflows_horizontally(css("html"))
}

test "on a small laptop, the finished compliment doesn't cover the evidence that's being chosen" {
  tab = open_tab("/")
  tab.resize(1366, 650)
  tab.press_in("glossy", "space")
  tab.press_in("hen", "space")
  tab.press_in("Sun on her wing", "space")
  tab.press("down")
  expect not tab.bounding_box("Her morning call").overlaps(tab.bounding_box(css(".mouth")))
}

test "at 1366 by 768 the whole of the ladder's key is in sight, whatever the line above it says" {
  tab = open_on_friday(1366, 768)
  picked = each("", "a singer", "careful")
  if picked != "" { tab.click(picked) }
  expect is_on_screen(tab.bounding_box(css("h1")), 768)
  expect tab.bounding_boxes(css(".key li")).count(box => is_on_screen(box, 767)) == 5
}

// Three new beliefs and an encore are the most that she can plan, and most choices carry a warning.
const four_plans: List<Move> = up_to_the_opera + meddle_in(:opera) + [
  :flatter(plain(:well_spoken)),
  :flatter(plain(:dainty)),
  :flatter(plain(:clever)),
]

test "a double click opens her plans and no more, and the keyboard reaches each choice in sight" {
  set_time_limit(5m)
  (width, height) = windows[each(0..windows.size)]
  tab = open_tab("/")
  tab.resize(width, height)
  skip_to(tab, four_plans)
  tab.double_click("See what she does")
  expect tab.count(css(".plans li")) == 4 and tab.count(css(".warning")) == 4
  expect is_on_screen(tab.bounding_box(css(".plans h2")), height)
  expect not tab.overflows_horizontally(css(".plans"))

  tab.focus(css(".plans h2"))
  for _ in 0..5 {
    press_and_look(tab, "tab", 1, height)
    expect is_on_screen(tab.bounding_box(css(".choice:has(:focus)")), height)
  }

  expect tab.is_focused("Rig The Encore")
  tab.press("space")
  expect tab.is_focused("And then…") and is_on_screen(tab.bounding_box(css(".crow")), height)
}

// The score mustn't hide the top of the picture either.
fn expect_venture_in_sight(tab: BrowserTab, height: Int) {
  score = tab.bounding_box(css(".tally"))
  expect is_on_screen(score, height) and not score.overlaps(tab.bounding_box(css(".scene")))
  expect not tab.overflows_horizontally(css(".tally"))
  expect is_on_screen(tab.bounding_box(css(".crow")), height)
  expect is_on_screen(tab.bounding_box(css(".passage h2")), height)
}

// Goes through the rest of the day, scrolling only as far as each button needs, and gives the
// titles that were told.
fn watch_the_score(
  tab: BrowserTab,
  height: Int,
  choice: Str = "Just watch",
  by_touch: Bool = false,
) -> List<Text> {
  begin_the_afternoon(tab, choice: choice, by_touch: by_touch)
  var titles = List<Text>()
  while tab.count(css(".scene.afternoon")) == 1 {
    expect_venture_in_sight(tab, height)
    titles.push(text_of(tab, ".passage h2"))

    below = tab.bounding_box(css(".passage button"))
    tab.scroll_by(css(".passage h2"), 0.0, max((below.y + below.height).ceil() - F64(height), 0.0))
    (score, button) = (tab.bounding_box(css(".tally")), tab.bounding_box(css(".passage button")))
    expect is_on_screen(score, height)
      and is_on_screen(button, height)
      and not score.overlaps(button)
    press(tab, css(".passage button"), by_touch)
  }

  titles
}

test "the score, the crow and the title are in sight at every venture of the week" {
  set_time_limit(5m)
  (width, height, by_touch) = each(
    (1280, 560, false),
    (1093, 520, false),
    (1024, 698, false),
    (1366, 768, false),
    (844, 390, true),
    (667, 331, true),
    (375, 553, true),
    (390, 664, true),
  )
  tab = open_blank_tab()
  if by_touch { tab.add_touch_screen() }
  tab.resize(width, height)
  tab.visit("/")
  say_all(tab, opera_mornings[0])
  expect watch_the_score(tab, height, by_touch: by_touch) == ["The Promenade", "The Inspection"]
  for morning in opera_mornings[1..] {
    say_all(tab, morning)
    expect watch_the_score(tab, height, by_touch: by_touch).size == 3
  }

  say(tab, "graceful", "hen", "Sun on her wing")
  say(tab, "regal", "hen", "Sun on her wing")
  tab.click("regal")
  tab.click("Own up")
  expect watch_the_score(tab, height, by_touch: by_touch) == ["Swan Lake", "The Encore"]
  for _ in 0..3 {
    expect watch_the_score(tab, height, by_touch: by_touch) == ["The Encore"]
  }

  expect score(tab) == "7 | −7 | −10"
  expect text_of(tab, ".epilogue h2") == "The Captive Audience"
}

// These add the smallest window that README.md promises, and others on each side of the sizes at
// which the afternoon's layout changes.
const afternoon_windows: List<(Int, Int)> = windows + [
  (320, 256), (576, 256), (577, 256), (865, 256), (1089, 256), (576, 576), (864, 736), (1088, 736),
  (1366, 768),
]

test "the score comes back for a quiet afternoon, a meddled one, and her finding the fox out" {
  set_time_limit(5m)
  (width, height) = afternoon_windows[each(0..afternoon_windows.size)]
  tab = open_on_friday(width, height)
  skip_to(tab, until_friday + List.filled(3, Move.flatter(plain(:inky))))
  tab.scroll_by(css(".desk"), 0.0, 200.0)
  expect watch_the_score(tab, height) == ["Nothing happens"]

  skip_to(tab, four_plans)
  expect watch_the_score(tab, height, choice: "Rig The Encore").size == 4
  expect watch_the_score(tab, height) == ["The Encore", "The Bird in the Bush"]
}

test "the score stays in sight of a reader who scrolls or reloads in the afternoon" {
  set_time_limit(5m)
  (width, height) = afternoon_windows[each(0..afternoon_windows.size)]
  tab = open_on_friday(width, height)
  skip_to(tab, four_plans + [:let_her_go])
  for distance in [-500.0, 500.0, 50_000.0] {
    tab.scroll_by(css(".tally"), 0.0, distance)
    expect is_on_screen(tab.bounding_box(css(".tally")), height)
  }

  tab.reload()
  expect_venture_in_sight(tab, height)
  expect not tab.overflows_horizontally(css("html"))
}

test "an afternoon that opens with the notice of a lost moral has that in sight too" {
  set_time_limit(5m)
  (width, height) = afternoon_windows[each(0..afternoon_windows.size)]
  tab = open_on_friday(width, height)
  tab.scroll_by(css(".desk"), 0.0, 500.0)
  moves = json.encode(four_plans + [:let_her_go])
  save_text(tab, "\{\"moves\":{moves},\"morals\":[0]}", is_heard: false)
  tab.reload()
  expect_venture_in_sight(tab, height)
  notice = tab.bounding_box(css(".lost-save"))
  expect is_on_screen(notice, height) and not notice.overlaps(tab.bounding_box(css(".tally")))
}

// Meddling gives a venture the longest line above its title.
test "every venture there is opens in sight, however its title wraps" {
  set_time_limit(5m)
  (width, height) = each((320, 256), (577, 256))
  tab = open_tab("/")
  tab.resize(width, height)
  for find in foxes.every_meddling() {
    _ = skip_to_the_meddling(tab, find)
    expect_venture_in_sight(tab, height)
  }
}

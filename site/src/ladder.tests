import test_tabs { BrowserTab, css, open_tab }
import ./flattery { plain }
import ./foxes
import ./model { Model }
import ./playing { compose, description_of, finish_the_day, say, skip_to, text_of }

with test_tabs

test "at first she knows four things, and only the rung above them is within reach" {
  tab = open_tab("/")
  expect tab.texts(css(".plaque.is-proved")) == ["inky", "loud", "sharp-eyed", "hardy"]
  expect tab.texts(css(".plaque.is-near")) == ["glossy", "well-spoken", "careful", "daring"]
  expect tab.is_visible("0 of 7 smaller beliefs")
}

test "a chosen quality is tied to the neighbors that support it" {
  tab = open_tab("/")
  tab.click("careful")
  expect tab.is_checked("careful") and tab.count(css(".support")) == 3
  for x in [151, 249, 347] {
    expect tab.count(css(".support[x1='{x}'][y1='596'][x2='249'][y2='532']")) == 1
  }

  tab.click("wise")
  expect not tab.is_checked("careful") and tab.count(css(".support")) == 0
  expect text_of(tab, ".stretch") == "It's a stretch of 10 from sharp-eyed."
}

test "a belief is marked as proved when its triumph is told, and not before" {
  tab = open_tab("/")
  say(tab, "glossy", "peacock", "Sun on her wing")
  expect tab.is_focused(css("#ladder"))
  say(tab, "daring", "eagle", "Last winter")
  tab.click("See what she does")
  tab.click("Just watch")
  expect text_of(tab, ".plaque.is-believed") == "daring"
  tab.click("And then…")
  expect text_of(tab, ".plaque.is-believed") == ""
  tab.click("Sleep on it")
  expect tab.is_focused(css("#ladder"))
  expect text_of(tab, ".bubble") == "He was right, I am daring. I wonder what else he has noticed."
}

const bristling = "Her hackles rise. She won't swallow that."

test "praising a quality rules out its opposite, and nothing invites the fox to say it" {
  tab = open_tab("/")
  say(tab, "careful", "hen", "The dairy latch")
  expect text_of(tab, ".plaque.is-near") == "glossy | well-spoken | merry | clever | mighty"
  expect text_of(tab, ".plaque.is-ruled_out") == "daring"
  expect description_of(tab, "daring") == "spirit, ruled out"
  expect text_of(tab, ".key .is-ruled_out") == "ruled out"

  compose(tab, "daring", "hen", "Last winter")
  expect text_of(tab, ".stretch") == "Ruled out: you called her careful."
  expect tab.count(css(".thrill")) == 0 and tab.count(css(".support")) == 0
  expect text_of(tab, ".bubble") == bristling and tab.count(css(".crow.bristling")) == 1

  tab.click("Say it")
  expect text_of(tab, ".bubble .verdict") == "A contradiction" and tab.is_visible("Suspicion 2")
  expect text_of(tab, ".bubble .reckoning") == "She no longer believes that she is careful."
  expect text_of(tab, ".plaque.is-ruled_out") == "careful | daring"
  tab.reload()
  expect text_of(tab, ".plaque.is-ruled_out") == "careful | daring"
  finish_the_day(tab)
  expect text_of(tab, ".today span") == "Tue"
  expect text_of(tab, ".plaque.is-ruled_out") == "careful | daring"

  tab.click("Start over")
  tab.click("Go back")
  expect text_of(tab, ".plaque.is-ruled_out") == ""
}

test "even a refused compliment rules out its opposite, however far up that is" {
  tab = open_tab("/")
  expect description_of(tab, "humble") == "spirit, out of reach"
  say(tab, "regal", "hen", "Sun on her wing")
  expect text_of(tab, ".bubble .verdict") == "Too far"
  expect description_of(tab, "humble") == "spirit, ruled out"
  expect description_of(tab, "regal") == "looks, out of reach"
}

test "a proved quality keeps its mark when it's ruled out, but picking it brings the warning" {
  tab = open_tab("/")
  say(tab, "careful", "hen", "The dairy latch")
  finish_the_day(tab)
  say(tab, "daring", "hen", "Last winter")
  expect description_of(tab, "careful") == "wits, seen proved"
  compose(tab, "careful", "hen", "The dairy latch")
  expect text_of(tab, ".stretch") == "Ruled out: you called her daring."
  expect tab.count(css(".thrill")) == 0 and tab.count(css(".support")) == 0
  expect text_of(tab, ".bubble") == bristling
}

test "nothing warns of an opposite fib, and the belief that it takes isn't ruled out" {
  tab = open_tab("/")
  say(tab, "glossy", "hen", "Sun on her wing")
  say(tab, "glossy", "hen", "I loathe cheese")
  compose(tab, "daring", "hen", "I adore cheese")
  expect description_of(tab, "daring") == "spirit, one step away"
  expect text_of(tab, ".bubble") == "Her feathers fluff up. She would love that to be true."
  tab.click("Say it")
  expect text_of(tab, ".bubble .verdict") == "A contradiction"
  expect text_of(tab, ".bubble .reckoning") == "She no longer believes that she is glossy."
  expect description_of(tab, "glossy") == "looks, one step away"
  expect description_of(tab, "careful") == "wits, ruled out"
}

fn expect_warning(tab: BrowserTab, quality: Quality, praised: Quality) {
  for part in [words.name_of(quality), "hen", "I knew your mother"] {
    tab.click(part)
    expect text_of(tab, ".stretch") == "Ruled out: you called her {praised.name}."
    expect tab.count(css(".thrill, .support")) == 0 and text_of(tab, ".bubble") == bristling
  }
}

// Gives each quality whose opposite has been praised, with its mark, if she's still listening.
fn marks_of_the_ruled_out(wood: Model) -> List<(Quality, Text)> {
  if not wood.allows(:flatter(plain(:inky))) { return [] }
  Quality.all
    .filter(quality => wood.praised_against(quality) is not none)
    .map(quality => (quality, Text(wood.mark(quality))))
}

test "in any fox's week the marks are the model's, and whatever is ruled out warns him off" {
  set_time_limit(120s)
  tab = open_tab("/")
  finds = foxes.search(:watcher, (wood, _) => marks_of_the_ruled_out(wood))
  for find in finds {
    skip_to(tab, find.moves)
    for (quality, _) in find.news {
      for other in Quality.all {
        expect description_of(tab, words.name_of(other))
          == "{other.theme.name}, {find.wood.mark(other)}"
      }

      expect_warning(tab, quality, find.wood.praised_against(quality) else panic("it's ruled out"))
    }
  }

  // Each of the eight has been ruled out, and some were still believed or proved.
  tried = finds.flat_map(find => find.news)
  expect Quality.all.count(quality => tried.has((quality, "ruled out"))) == 8
  for mark in ["believed", "seen proved"] {
    expect Quality.all.any(quality => tried.has((quality, mark)))
  }
}

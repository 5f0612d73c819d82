import test_tabs { css, open_tab }
import ./foxes
import ./meddled_tales { meddled_tale_of }
import ./model { Deed }
import ./playing { say, skip_to, skip_to_the_meddling, text_of }
import ./qualities { Quality }
import ./ventures { Venture }

with test_tabs

test "each venture names its beliefs, and reports what it does to her and to you" {
  tab = open_tab("/")
  say(tab, "glossy", "hen", "Sun on her wing")
  say(tab, "dainty", "hen", "Sun on her wing")
  say(tab, "daring", "hen", "Last winter")
  expect tab.is_visible("She has heard enough")
  tab.click("See what she does")
  tab.click("Just watch")
  expect text_of(tab, ".passage .kicker, .passage h2")
    == "Monday afternoon · a fiasco | The Borrowed Plumes"
  expect text_of(tab, ".passage .because") == "Because she believes that she is glossy and dainty."
  expect text_of(tab, ".passage .effects b") == "Her happiness −2 | Your peace +1"
  expect text_of(tab, ".cheese-news") == ""
  tab.click("And then…")
  expect text_of(tab, ".passage .kicker, .passage h2")
    == "Monday afternoon · a triumph | The Hound's Tail"
  expect text_of(tab, ".passage .because") == "Because she believes that she is daring."
  expect tab.texts(css(".passage .effects p")) == [
    "Her happiness +1 She strolls up behind the farmer's hound and pulls his tail. It is talked of in every hedge.",
    "Your peace −1 The hound cannot chase a bird, so he chases you.",
  ]
  expect text_of(tab, ".cheese-news") == "She eats the Cheddar herself."
}

test "a venture can bring the cheese, and a triumph is tomorrow's evidence" {
  tab = open_tab("/")
  say(tab, "daring", "hen", "Last winter")
  say(tab, "clever", "hen", "I loathe cheese")
  tab.click("Say no more today")
  tab.click("Just watch")
  expect text_of(tab, ".cheese-news") == "She insists that you have the Cheddar."
  tab.click("Sleep on it")
  expect text_of(tab, ".plaque.is-proved") == "inky | loud | sharp-eyed | hardy | daring | clever"
  say(tab, "solemn", "magpie", "The Dairy Raid")
  expect text_of(tab, ".bubble .reckoning")
    == "The stretch was 3 and your credit was 3: neighbors +1, comparison 0, evidence +2."
}

test "a double click goes on by one venture" {
  tab = open_tab("/")
  say(tab, "glossy", "hen", "Sun on her wing")
  say(tab, "careful", "hen", "The dairy latch")
  say(tab, "well-spoken", "hen", "Her morning call")
  tab.click("See what she does")
  tab.click("Just watch")
  expect text_of(tab, ".passage h2") == "The Promenade"
  tab.double_click("And then…")
  expect text_of(tab, ".passage h2") == "The Daily News"
  tab.double_click("And then…")
  expect text_of(tab, ".passage h2") == "The Inspection" and text_of(tab, ".today span") == "Mon"
}

fn spelled(belief: Quality) -> Text {
  if belief == :singer { "a singer" } else { belief.name.replace("_", "-") }
}

fn reason_for(deed: Deed) -> Text {
  beliefs = match deed.needs.map(belief => spelled(belief)) {
    [only] => only
    [first, second] => "{first} and {second}"
    [first, second, third] => "{first}, {second} and {third}"
    else => panic("a venture takes one to three beliefs")
  }

  "Because she believes that she is {beliefs}."
}

fn effect_of(change: Int) -> Text {
  if change == 0 { "is unchanged" } else if change > 0 { "+{change}" } else { "−{change.abs()}" }
}

test "every venture there is names its beliefs, both as it happens and in the fable" {
  set_time_limit(120s)
  tab = open_tab("/")
  finds =
    foxes.search(:watcher, (_, deeds) => deeds.map(deed => deed.venture), enough: Venture.all.size)
  var titles = Set<Text>()
  for find in finds {
    skip_to(tab, find.moves)
    for place, deed in find.deeds {
      if place > 0 { tab.click("And then…") }
      expect text_of(tab, ".passage .because") == reason_for(deed)
      expect text_of(tab, ".passage .effects b")
        == "Her happiness {effect_of(deed.for_her)} | Your peace {effect_of(deed.for_him)}"
      titles.add(text_of(tab, ".passage h2"))
    }

    expect not tab.is_visible("And then…")
    expect tab.texts(css(".fable .because")) == find.wood.done.map(deed => reason_for(deed))
  }

  expect finds.sum(find => find.news.size) == Venture.all.size and titles.size == Venture.all.size
}

test "every venture has a meddled tale of its own, which is labeled and names her beliefs" {
  set_time_limit(120s)
  tab = open_tab("/")
  var passages = Set<Text>()
  for venture in Venture.all {
    passages.add(tale_of(venture).for_her)
    passages.add(tale_of(venture).for_you)
  }

  for find in foxes.every_meddling() {
    deed = skip_to_the_meddling(tab, find)
    label = if deed.trick == :rigged { "rigged into a triumph" } else { "spoiled into a fiasco" }
    expect text_of(tab, ".passage .kicker").ends_with("afternoon · {label}")
    expect tab.texts(css(".fable .meddled")).last() == label
    expect text_of(tab, ".passage h2") == tale_of(deed.venture).title
    expect text_of(tab, ".passage .because") == reason_for(deed)
    tale = meddled_tale_of(deed.venture)
    expect tab.texts(css(".passage .effects p")) == [
      "Her happiness {effect_of(deed.for_her)} {tale.for_her}",
      "Your peace {effect_of(deed.for_him)} {tale.for_you}",
    ]
    passages.add(tale.for_her)
    passages.add(tale.for_you)
  }

  expect passages.size == 4 * 32
}

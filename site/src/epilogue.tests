import test_tabs { css, open_tab }
import ./foxes
import ./model { Model }
import ./moves { Move }
import ./playing { finish_the_day, saved_text, say, score, skip_to, text_of }
import ./scoring { Tally }

with test_tabs

test "a fox who keeps to the truth gets her all the way to a song" {
  tab = open_tab("/")
  say(tab, "well-spoken", "nightingale", "Her morning call")
  say(tab, "merry", "magpie", "They all admire you")
  finish_the_day(tab)
  say(tab, "eloquent", "magpie", "I knew your mother")
  say(tab, "clever", "hen", "The dairy latch")
  finish_the_day(tab)
  say(tab, "careful", "hen", "The Pitcher")
  say(tab, "generous", "hen", "I loathe cheese")
  say(tab, "glossy", "peacock", "Sun on her wing")
  finish_the_day(tab)
  say(tab, "wise", "hen", "The Improved Henhouse")
  finish_the_day(tab)
  say(tab, "inspired", "hen", "The Court of the Stump")
  say(tab, "a singer", "hen", "The Impressions")
  expect tab.is_visible("She clears her throat")
  tab.click("See what she does")
  tab.click("Just watch")
  expect tab.count(css(".notes")) == 1 and tab.count(css(".notes.sour")) == 0
  expect text_of(tab, ".cheese-news") == "She opens her beak, and the Gruyère is yours."
  tab.click("Sleep on it")
  for _ in 0..2 { finish_the_day(tab) }

  expect tab.texts(css(".fable .because"))[7..] == [
    "Because she believes that she is merry, inspired and a singer.",
    "Because she believes that she is a singer.",
    "Because she believes that she is a singer.",
  ]
  expect score(tab) == "5 | +16 | −2"
  expect text_of(tab, ".epilogue h2") == "The Double Act"
  expect text_of(tab, ".summary")
    == "The crow sang, and they are humming it still. "
      + "She is very happy, and much the better for knowing you. "
      + "You had 5 of the 7 cheeses, and the wood is a harder place to be a fox."

  tab.click("Begin another week")
  tab.click("Begin again")
  expect score(tab) == "0 | 0 | 0" and tab.count(css("[data-keepsake]")) == 0
  expect tab.is_visible("0 of 7 smaller beliefs")
}

test "a fox who never speaks gets nothing" {
  tab = open_tab("/")
  for _ in 0..7 { finish_the_day(tab) }
  expect text_of(tab, ".moral") == "It was probably bad cheese anyway."
  expect tab.count(css(".cheeseboard .hers")) == 7
}

test "beginning another week asks first, and declining keeps the whole fable" {
  tab = open_tab("/")
  for _ in 0..7 { finish_the_day(tab) }
  finished = tab.screen()
  saved = saved_text(tab)
  tab.click("Begin another week")
  expect tab.is_visible("This fable will be erased. You keep your morals.")
  if each(false, true) { tab.press("escape") } else { tab.click("Stay here") }
  expect tab.screen() == finished and saved_text(tab) == saved
  tab.reload()
  expect text_of(tab, ".epilogue h2") == "Sour Grapes" and tab.count(css(".fable .fate")) == 7

  tab.click("Begin another week")
  tab.click("Begin again")
  expect text_of(tab, ".today span") == "Mon" and tab.count(css(".fable .fate")) == 0
  tab.click("Morals")
  expect text_of(tab, ".found") == "You have found 1 of 10."
}

test "a week of fibs can end in Fair Trade, which credits kind words and not honest ones" {
  tab = open_tab("/")
  say(tab, "well-spoken", "phoenix", "I knew your mother")
  finish_the_day(tab)
  say(tab, "careful", "phoenix", "I loathe cheese")
  say(tab, "glossy", "peacock", "I loathe cheese")
  finish_the_day(tab)
  say(tab, "merry", "nightingale", "I loathe cheese")
  say(tab, "clever", "phoenix", "The Inspection")
  finish_the_day(tab)
  say(tab, "mighty", "owl", "I knew your mother")
  finish_the_day(tab)
  say(tab, "eloquent", "nightingale", "Only I admire you")
  for _ in 0..3 { finish_the_day(tab) }
  expect score(tab) == "5 | +6 | −7" and text_of(tab, ".epilogue h2") == "Fair Trade"
  expect text_of(tab, ".moral") == "Kind words are the cheapest way to buy cheese."
  tab.click("Morals")
  expect text_of(tab, ".learned") == "Kind words are the cheapest way to buy cheese."
}

test "a crow who has caught the fox out isn't said to believe every word" {
  tab = open_tab("/")
  say(tab, "glossy", "hen", "Sun on her wing")
  say(tab, "dainty", "hen", "Sun on her wing")
  say(tab, "graceful", "hen", "Sun on her wing")
  finish_the_day(tab)
  say(tab, "regal", "hen", "Sun on her wing")
  say(tab, "musical", "hen", "Her morning call")
  finish_the_day(tab)
  say(tab, "humble", "hen", "Last winter")
  expect text_of(tab, ".bubble .reckoning") == "She no longer believes that she is regal."
  for _ in 0..5 { finish_the_day(tab) }
  expect tab.has_text(css(".summary"), "She keeps to the inside of the oak now.")
  expect not tab.has_text(css(".summary"), "She still believes every word.")
}

test "nor is a crow to whom he has owned up" {
  has_owned_up = each(false, true)
  tab = open_tab("/")
  for quality in ["glossy", "dainty", "graceful"] { say(tab, quality, "hen", "Sun on her wing") }
  finish_the_day(tab)
  say(tab, "regal", "hen", "Sun on her wing")
  say(tab, "musical", "hen", "Her morning call")
  finish_the_day(tab)
  if has_owned_up {
    tab.click("regal")
    tab.click("Own up")
  }

  for _ in 0..5 { finish_the_day(tab) }
  expect tab.has_text(css(".summary"), "She keeps to the inside of the oak now.")
  expect tab.has_text(css(".summary"), "She still believes every word.") == not has_owned_up
}

test "a happy crow who refused most of it isn't said to have become what he called her" {
  tab = open_tab("/")
  say(tab, "glossy", "hen", "Sun on her wing")
  say(tab, "well-spoken", "hen", "Her morning call")
  say(tab, "careful", "hen", "The dairy latch")
  finish_the_day(tab)
  say(tab, "merry", "hen", "Her morning call")
  say(tab, "clever", "hen", "The dairy latch")
  say(tab, "eloquent", "hen", "Her morning call")
  finish_the_day(tab)
  refused = [
    "daring", "dainty", "mighty", "graceful", "solemn", "generous", "regal", "musical", "wise",
    "humble", "radiant", "inspired", "a singer",
  ]
  for morning in refused.chunks(3) {
    for quality in morning { say(tab, quality, "phoenix", "Sun on her wing") }
    finish_the_day(tab)
  }

  expect score(tab) == "1 | +8 | −7"
  expect text_of(tab, ".epilogue h2") == "The Accidental Friend"
  expect text_of(tab, ".summary")
    == "The crow never did sing. She is very happy, and much the better for knowing you. "
      + "You had 1 of the 7 cheeses, and you are looking at dens in another county."
}

// Every clause that a summary may have, and whether each is so of the week.
fn facts_about(moves: [Move]) -> List<(Text, Bool)> {
  var wood = Model {}, has_doubted = false
  for move in moves {
    if move is :flatter(compliment) and wood.allows(move) {
      if wood.verdict(compliment) is not :persuaded | :reassured { has_doubted = true }
    }

    if move is :own_up(_) and wood.allows(move) { has_doubted = true }
    wood.play(move)
  }

  songs = wood.done.filter(deed => deed.needs.has(:singer))
  is_hired = not songs.is_empty() and songs.all(song => song.trick == :rigged)
  is_exposed = wood.is_found_out
  Tally { cheeses, happiness, peace } = wood.tally()
  rigged = wood.done.count(deed => deed.trick == :rigged)
  spoiled = wood.done.count(deed => deed.trick == :spoiled)
  rigging =
    "spent {rigged.with_noun("cheese", "cheeses")} to rig {rigged.with_noun("fiasco", "fiascos")}"
  spoiling = "spoiled {spoiled.with_noun("triumph", "triumphs")}."
  [
    ("The crow never did sing.", songs.is_empty()),
    (
      "The crow sang, and the wood has not got over it.",
      songs.any(song => song.for_her < 0) and not wood.has_sung_well() and not is_exposed,
    ),
    ("The crow sang, and they are humming it still.", wood.has_sung_well() and not is_exposed),
    ("The crow sang, or so everyone thinks but you and a rather stout nightingale.", is_hired),
    ("The crow sang, and found you out.", is_exposed),
    ("She has had a good week in spite of you, and says so.", happiness > 0 and is_exposed),
    ("She is very happy, and much the better for knowing you.", happiness > 7 and not is_exposed),
    ("On the whole she is the better for knowing you.", 0 < happiness < 8 and not is_exposed),
    ("She is neither better nor worse for knowing you.", happiness == 0),
    ("She has noticed that the talk stops when she lands,", -8 < happiness < 0),
    ("and she knows exactly why.", -8 < happiness < 0 and is_exposed),
    ("and she doesn't know why.", -8 < happiness < 0 and not is_exposed),
    ("She keeps to the inside of the oak now.", happiness < -7),
    ("She still believes every word.", happiness < -7 and not has_doubted and not is_exposed),
    ("She wishes that she had doubted you more.", happiness < -7 and (has_doubted or is_exposed)),
    ("You {rigging}.", rigged > 0 and spoiled == 0),
    ("You {spoiling}", rigged == 0 and spoiled > 0),
    ("You {rigging}, and {spoiling}", rigged > 0 and spoiled > 0),
    ("You had no cheese at all,", cheeses == 0 and rigged == 0),
    ("You kept no cheese at all,", cheeses == 0 and rigged > 0),
    ("You had {cheeses} of the 7 cheeses,", 0 < cheeses < 7 and rigged == 0),
    ("You kept {cheeses} of the 7 cheeses,", 0 < cheeses and rigged > 0),
    ("You had all seven cheeses,", cheeses == 7),
    ("and the wood suits you better than it used to.", peace > 2),
    ("and you sleep about as well as you did.", 0 <= peace <= 2),
    ("and the wood is a harder place to be a fox.", -6 < peace < 0),
    ("and you are looking at dens in another county.", peace < -5),
  ]
}

test "the summary states what's so of the week that was played, and nothing else" {
  set_time_limit(5m)
  tab = open_tab("/")
  var tried = Set<List<(Text, Bool)>>()
  repented = foxes.weeks_of(:penitent, count: 200)
  for moves in foxes.weeks_of(:watcher) + foxes.weeks_of(:meddler) + repented {
    facts = facts_about(moves)
    if tried.has(facts) { continue }
    tried.add(facts)
    skip_to(tab, moves)
    expect text_of(tab, ".summary") == facts.filter(fact => fact.1).map(fact => fact.0).join(" ")
  }

  // Each of them has been seen both ways.
  for at in 0..facts_about([]).size {
    expect tried.any(facts => facts[at].1) and tried.any(facts => not facts[at].1)
  }
}

test "a liar can earn any of the morals, and none of them calls him honest" {
  set_time_limit(120s)
  tab = open_tab("/")
  var earned = Set<Ending>()
  for moves in foxes.weeks_of(:watcher) + foxes.weeks_of(:meddler) {
    var wood = Model {}
    for move in moves { wood.play(move) }
    has_lied = wood.said.any(compliment => compliment.evidence is :fib(_))
    if not has_lied or earned.has(wood.ending()) { continue }
    earned.add(wood.ending())
    skip_to(tab, moves)
    expect text_of(tab, ".moral") == wood.ending().moral
    expect not text_of(tab, ".epilogue").lower_ascii().contains("honest")
  }

  expect earned.size == Ending.all.size
}

import test_tabs { BrowserTab, css, open_tab }
import ./flattery { meddle_in, up_to_the_opera }
import ./foxes
import ./model { Model }
import ./moves { Move }
import ./playing { end_the_morning, finish_the_day, open_with_save, say, score, skip_to, text_of }

with test_tabs

fn open_after_three_truths() -> BrowserTab {
  tab = open_tab("/")
  say(tab, "glossy", "hen", "Sun on her wing")
  say(tab, "careful", "hen", "The dairy latch")
  say(tab, "well-spoken", "hen", "Her morning call")
  tab
}

test "her plans are listed in order, and outlast a double click and a reload" {
  tab = open_after_three_truths()
  tab.double_click("See what she does")
  for _ in 0..2 {
    expect text_of(tab, ".plans h3") == "The Promenade | The Daily News | The Inspection"
    expect text_of(tab, ".beliefs em") == "glossy | well-spoken | careful"
    expect tab.texts(css(".outlook"))
      == List.filled(3, "Headed for a triumph, and wouldn't win the cheese.")
    expect score(tab) == "0 | 0 | 0" and text_of(tab, ".at_stake span") == "Mon"
    expect text_of(tab, ".fable h4, .fable .fate") == "" and tab.is_disabled("merry")
    tab.reload()
  }

  tab.click("Just watch")
  tab.reload()
  expect text_of(tab, ".passage h2") == "The Promenade"
  for _ in 0..2 { tab.click("And then…") }
  expect score(tab) == "0 | +3 | −1"
}

// This is how the page saved that afternoon before there were any plans.
const old_save = """
  \{"moves":[
    \{"flatter":\{"quality":"glossy","comparison":"hen","evidence":\{"sight":"looks"}}},
    \{"flatter":\{"quality":"careful","comparison":"hen","evidence":\{"sight":"wits"}}},
    \{"flatter":\{"quality":"well_spoken","comparison":"hen","evidence":\{"sight":"voice"}}},
    "let_her_go"
  ],"morals":["duet"]}
  """

test "an afternoon that was saved before there were plans opens as already watched" {
  tab = open_with_save(old_save)
  expect text_of(tab, ".passage h2") == "The Promenade" and not tab.is_visible("Just watch")
  for _ in 0..2 { tab.click("And then…") }
  expect score(tab) == "0 | +3 | −1"
}

test "the plans say which venture would win the cheese" {
  tab = open_tab("/")
  say(tab, "well-spoken", "hen", "Her morning call")
  say(tab, "daring", "hen", "Last winter")
  say(tab, "mighty", "hen", "I loathe cheese")
  tab.click("See what she does")
  expect text_of(tab, ".plans h3") == "The Daily News | The Duel"
  expect text_of(tab, ".beliefs em") == "well-spoken | daring and mighty"
  expect tab.texts(css(".outlook")) == [
    "Headed for a triumph, and wouldn't win the cheese.",
    "Headed for a fiasco, and would win the cheese.",
  ]
}

test "one Enter too many chooses nothing" {
  tab = open_after_three_truths()
  for _ in 0..3 { tab.press("enter") }
  expect tab.is_focused(css(".plans h2"))
  tab.press("tab")
  tab.press("enter")
  expect text_of(tab, ".passage h2") == "The Promenade" and tab.is_focused("And then…")
}

test "spoiling wins the cheese, proves nothing, and leaves her too suspicious for more" {
  tab = open_after_three_truths()
  tab.click("See what she does")
  expect tab.texts(css("li .price"))
    == List.filled(3, "Suspicion +2. Her happiness −2, your peace +1.")
  expect tab.texts(css(".stake")) == List.filled(3, "She would cry out, and drop the Cheddar.")
  tab.click("Spoil The Inspection")
  for round in 0..2 {
    if round > 0 { tab.reload() }
    expect text_of(tab, ".passage h2") == "The Promenade"
    tab.click("And then…")
    expect score(tab) == "0 | +2 | 0" and text_of(tab, ".cheese-news") == ""
    tab.click("And then…")
    expect score(tab) == "1 | 0 | +1"
    expect text_of(tab, ".cheese-news") == "She cries out, and the Cheddar is yours."
    expect text_of(tab, ".plaque.is-believed") == "careful"
  }

  tab.click("Sleep on it")
  expect tab.is_visible("Suspicion 1")
  expect text_of(tab, ".bubble")
    == "The Inspection was going so well. And I am nearly sure that I saw a red tail."
  expect tab.is_visible("The Daily News")
    and text_of(tab, ".chip:has(.fresh)") == "The Promenade new | The Daily News new"
  say(tab, "daring", "hen", "Last winter")
  expect text_of(tab, ".bubble .reckoning") == "She no longer believes that she is careful."
  say(tab, "merry", "hen", "The Daily News")
  expect text_of(tab, ".bubble .verdict") == "She believes it"
  tab.click("Say no more today")
  expect tab.is_disabled("Spoil The Impressions")
  expect text_of(tab, ".obstacle") == "You can't, since her suspicion is 3."
}

test "there's no rigging without a cheese" {
  tab = open_tab("/")
  say(tab, "glossy", "hen", "Sun on her wing")
  say(tab, "dainty", "hen", "Sun on her wing")
  tab.click("Say no more today")
  expect tab.is_disabled("Rig The Borrowed Plumes")
  expect text_of(tab, "li .price") == "Costs a cheese. Her happiness +2, your peace −1."
  expect text_of(tab, ".obstacle") == "You can't, since you have no cheese to pay with."
  tab.click("Just watch")
  expect score(tab) == "0 | −2 | +1"
}

test "this morning's cheese pays for a rigged triumph, which is proof and evidence" {
  tab = open_tab("/")
  say(tab, "glossy", "peacock", "They all admire you")
  say(tab, "dainty", "peacock", "I knew your mother")
  tab.click("See what she does")
  expect text_of(tab, "li .price") == "Costs the Cheddar. Her happiness +2, your peace −1."
  expect text_of(tab, ".stake, .obstacle, .warning") == ""
  tab.click("Rig The Borrowed Plumes")
  expect score(tab) == "0 | +2 | −1"
  expect tab.attribute(css(".spent"), "data-tip") == "Monday's Cheddar: spent on an accomplice"
  expect text_of(tab, ".cheese-news")
    == "You flattered the Cheddar out of her beak. You pay the stoat with the Cheddar."
  expect text_of(tab, ".plaque.is-proved") == "inky | loud | sharp-eyed | hardy | glossy | dainty"

  tab.click("Sleep on it")
  expect text_of(tab, ".chip:has(.fresh)") == "The Borrowed Plumes new"
  expect text_of(tab, ".bubble").starts_with("I am dainty, and everyone saw it.")
  say(tab, "mighty", "hen", "Last winter")
  expect text_of(tab, ".bubble .verdict") == "A contradiction"
  expect text_of(tab, ".bubble .reckoning")
    == "It shakes none of her beliefs, but she won't forget it."
  tab.click("Say no more today")
  expect tab.is_visible("Nothing happens") and tab.count(css(".plans")) == 0
}

test "the accomplice takes the latest cheese held at noon, and not until that's told" {
  tab = open_tab("/")
  skip_to(tab, up_to_the_opera[..8])
  tab.click("See what she does")
  expect text_of(tab, ".plans h3") == "The Comic Turn | The Address to the Rooks | The Rehearsal"
  expect text_of(tab, ".stake")
    == "She would cry out, and drop the Edam. | She would cry out, and drop the Edam."
  tab.click("Rig The Rehearsal")
  tab.click("And then…")
  expect text_of(tab, ".yours span") == "Mon | Tue" and score(tab) == "2 | +4 | 0"
  tab.click("And then…")
  expect text_of(tab, ".yours span") == "Tue" and text_of(tab, ".spent span") == "Mon"
  expect score(tab) == "1 | +6 | −1"
}

test "a rigged song wins no cheese, and the plans say so" {
  tab = open_tab("/")
  skip_to(tab, up_to_the_opera + meddle_in(:opera) + [:end_morning])
  expect text_of(tab, "li .price") == "Costs the Edam. Her happiness +2, your peace −1."
  expect text_of(tab, ".stake") == "She would keep the Red Leicester."
  tab.click("Rig The Encore")
  expect text_of(tab, ".cheese-news")
    == "She eats the Red Leicester herself. You pay the nightingale with the Edam."
  expect text_of(tab, ".spent span") == "Tue | Wed" and text_of(tab, ".hers span") == "Thu"
}

test "rigging the venture that would win the cheese can leave a later one to win it" {
  tab = open_tab("/")
  say(tab, "well-spoken", "nightingale", "Her morning call")
  say(tab, "careful", "magpie", "The dairy latch")
  finish_the_day(tab)
  say(tab, "merry", "hen", "Her morning call")
  say(tab, "dainty", "hen", "Sun on her wing")
  say(tab, "eloquent", "hen", "Her morning call")
  end_the_morning(tab)
  expect text_of(tab, ".plans h3")
    == "Tea with the Wrens | The Impressions | The Address to the Rooks"
  expect tab.texts(css(".outlook")).map(outlook => outlook.ends_with("would win the cheese."))
    == [true, false, false]
  expect tab.texts(css("#terms-tea_party p")) == [
    "Costs the Cheddar. Her happiness +2, your peace −1.",
    "The Address to the Rooks would win the Edam instead.",
  ]
  tab.click("Rig Tea with the Wrens")
  for _ in 0..2 { tab.click("And then…") }
  expect text_of(tab, ".cheese-news")
    == "She opens her beak, and the Edam is yours. You pay the stoat with the Cheddar."
  expect score(tab) == "1 | +7 | −6"
}

// Gives whether the model allows a choice, and whether she then finds the fox out.
fn outcome_of(wood: Model, choice: Move) -> (Bool, Bool) {
  var after = copy wood
  after.play(choice)
  (wood.allows(choice), after.is_found_out and not wood.is_found_out)
}

// Watching comes first, and then meddling in each of her plans.
fn outcomes_at_noon(wood: Model) -> List<(Bool, Bool)> {
  choices = [Move.let_her_go] + wood.plans().map(deed => Move.meddle(deed.venture))
  choices.map(choice => outcome_of(wood, choice))
}

test "at any meddler's noon, just the choices that get him found out carry the warning" {
  set_time_limit(120s)
  tab = open_tab("/")
  finds = foxes.search<List<(Bool, Bool)>>(:meddler, (wood, _) => if wood.phase == :noon {
    [outcomes_at_noon(wood)]
  } else {
    []
  })

  for find in finds {
    outcomes = outcomes_at_noon(find.wood)
    skip_to(tab, find.moves)
    expect tab.count(css(".choice")) == outcomes.size
    for place, (is_allowed, is_found_out) in outcomes {
      row = if place == 0 { ".plans header" } else { ".plans li:nth-child({place})" }
      expect (tab.count(css("{row} .warning")) == 1) == is_found_out
      expect tab.is_disabled(css("{row} button")) == not is_allowed
      expect (tab.count(css("{row} .obstacle")) == 1) == not is_allowed
    }
  }

  // The warning has been seen on watching alone, and on meddling alone.
  tried = finds.flat_map(find => find.news)
  expect tried.has([(true, true), (true, false)]) and tried.has([(true, false), (true, true)])
}

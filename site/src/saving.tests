// What a damaged save or full storage costs, and what the page says about it.
import json
import random
import test_tabs { BrowserTab, css, open_tab }
import ./endings { Ending }
import ./flattery { plain }
import ./foxes
import ./moves { Move }
import ./notebook { Notebook }
import ./playing {
  compose, end_the_afternoon, end_the_morning, open_with_save, save_text, saved_text, say, text_of,
  text_set_aside,
}
import ./remains { Remains, remains_of }
import ./week { Phase }

with test_tabs

const lost_save = "Your saved week and morals couldn't be read, so the fable begins again."
const lost_week = "Your saved week couldn't be read, so the fable begins again."

fn two_morals_and_a_move() -> Text {
  json.encode(Notebook { moves: [:flatter(plain(:glossy))], morals: [:sour_grapes, :fair_trade] })
}

fn morals_in_the_book(tab: BrowserTab) -> Set<Text> {
  tab.click("Morals")
  titles = tab.texts(css(".guide dt:not(.unlearned)"))
  expect text_of(tab, ".found") == "You have found {titles.size} of 10."
  tab.click("Close")
  Set.of(titles)
}

fn start_over(tab: BrowserTab) {
  tab.click("Start over")
  tab.click("Go back")
}

test "a move that can't be read costs the week, and no moral" {
  damaged = two_morals_and_a_move().replace(`],"morals"`, `,"dance"],"morals"`)
  tab = open_with_save(damaged)
  expect morals_in_the_book(tab) == Set.of(["Sour Grapes", "Fair Trade"])
  expect text_of(tab, ".today span") == "Mon" and tab.is_visible("3 compliments left")
  expect text_of(tab, ".lost-save") == lost_week

  say(tab, "glossy", "hen", "Sun on her wing")
  tab.reload()
  expect text_of(tab, ".lost-save") == "" and tab.is_visible("2 compliments left")
  expect morals_in_the_book(tab) == Set.of(["Sour Grapes", "Fair Trade"])
  expect text_set_aside(tab) == damaged
}

test "a moral that can't be read costs neither the week nor another moral" {
  tab = open_with_save(two_morals_and_a_move().replace("fair_trade", "free_lunch"))
  expect morals_in_the_book(tab) == Set.of(["Sour Grapes"])
  expect text_of(tab, ".today span") == "Mon" and text_of(tab, ".plaque.is-believed") == "glossy"
  expect tab.is_visible("Pleasure 1 of 5") and tab.is_visible("2 compliments left")
  expect text_of(tab, ".lost-save") == "A saved moral couldn't be read."
}

test "a save that's cut off in its first move can't be read at all" {
  tab = open_with_save(two_morals_and_a_move().first_bytes(40))
  expect morals_in_the_book(tab).is_empty()
  expect text_of(tab, ".today span") == "Mon" and tab.is_visible("3 compliments left")
  expect text_of(tab, ".lost-save") == lost_save
}

test "starting over erases a week that was all that could be read" {
  tab = open_with_save(`{"moves":["let_her_go","sleep"],"morals":["trio"]}`)
  expect text_of(tab, ".today span") == "Tue"
  start_over(tab)
  tab.reload()
  expect text_of(tab, ".today span") == "Mon" and text_of(tab, ".lost-save") == ""
}

test "two tabs that opened the same damaged save go on together" {
  first = open_with_save(two_morals_and_a_move().replace("fair_trade", "free_lunch"))
  second = open_tab("/")
  say(first, "daring", "hen", "Last winter")
  expect text_of(second, ".lost-save") == "" and second.is_visible("1 compliment left")
  say(second, "dainty", "hen", "Sun on her wing")
  expect text_of(first, ".plaque.is-believed") == "glossy | daring | dainty"
  expect morals_in_the_book(first) == Set.of(["Sour Grapes"])
}

test "a damaged save is reported until the first move, and a first visit isn't" {
  expect not open_tab("/", browser: "new").is_visible(lost_save)
  tab = open_with_save(`{"moves": ["bribe"], "morals": "duet"}`)
  expect tab.is_visible(lost_save) and text_of(tab, ".today span") == "Mon"
  expect morals_in_the_book(tab).is_empty()
  compose(tab, "glossy", "hen", "Sun on her wing")
  expect tab.is_visible(lost_save)
  tab.click("Say it")
  expect not tab.is_visible(lost_save)
  tab.reload()
  expect not tab.is_visible(lost_save) and text_of(tab, ".plaque.is-believed") == "glossy"
}

// The save cut short at various points, and some that are whole but make no sense, with the notice
// for each. They all open on a new Monday.
fn damaged_saves() -> List<(Text, Text)> {
  whole = json.encode(Notebook {
    moves: [
      :flatter(plain(:glossy, comparison: :peacock)),
      :flatter(plain(:careful, comparison: :owl)),
    ],
    morals: [:duet],
  })

  var saves: List<(Text, Text)> = [
    ("null", lost_save),
    ("[]", lost_save),
    (`{"moves":[],"morals":["trio"]}`, "A saved moral couldn't be read."),
    (`{"moves": ["bribe"]}`, lost_week),
    (whole.replace("peacock", "parrot"), lost_week),
  ]
  for length in 0..whole.size by 40 { saves.push((whole.first_bytes(length), lost_save)) }
  saves
}

test "any damaged save is reported and kept, and the notice goes for good at any first move" {
  set_time_limit(120s)
  saves = damaged_saves()
  (damaged, notice) = saves[each(0..saves.size)]
  is_silent = each(false, true)
  is_full = each(false, true)
  tab = open_with_save(damaged)
  tab.reload()
  expect tab.is_visible(notice) and saved_text(tab) == damaged

  tab.set_storage_full(is_full)
  if is_silent { end_the_morning(tab) } else { say(tab, "daring", "hen", "Last winter") }
  expect not tab.is_visible(notice)
  start_over(tab)
  expect not tab.is_visible(notice) and tab.is_visible("3 compliments left")
  kept = if is_full { saved_text(tab) } else { text_set_aside(tab) }
  expect kept == damaged
}

test "a tab that still has the week when the save is damaged keeps it, and reports no loss" {
  tab = open_tab("/")
  say(tab, "glossy", "hen", "Sun on her wing")
  save_text(tab, "damaged", is_heard: each(false, true))
  expect tab.count(css(".lost-save")) == 0
  say(tab, "daring", "hen", "Last winter")
  tab.reload()
  expect not tab.is_visible(lost_save) and text_of(tab, ".plaque.is-believed") == "glossy | daring"
}

test "a save that can be read is never reported as damaged" (notebook: Notebook) {
  set_time_limit(120s)
  expect open_with_save(json.encode(notebook)).count(css(".lost-save")) == 0
}

test "a move that can be read, but isn't allowed where it stands, is passed over in silence" {
  moves: List<Move> = [:sleep, :flatter(plain(:glossy)), :meddle(:parade)]
  tab = open_with_save(json.encode(Notebook { moves, morals: [:sour_grapes] }))
  expect text_of(tab, ".today span") == "Mon" and tab.count(css(".lost-save")) == 0
  expect text_of(tab, ".plaque.is-believed") == "glossy" and tab.is_visible("2 compliments left")
  expect morals_in_the_book(tab) == Set.of(["Sour Grapes"])
}

test "the week can be played when nothing can be saved" {
  tab = open_tab("/")
  tab.set_storage_full(true)
  say(tab, "glossy", "hen", "Sun on her wing")
  say(tab, "daring", "hen", "Last winter")
  expect text_of(tab, ".plaque.is-believed") == "glossy | daring"
}

// Each of these is JSON, and is neither a move nor a moral.
table Junk         | json: Str {
  unknown_name     | `"dance"`
  unknown_bird     | `{"flatter":{"quality":"glossy","comparison":"parrot","evidence":{"sight":"looks"}}}`
  half_a_move      | `{"flatter":{"quality":"glossy"}}`
  repeated_name    | `{"own_up":"glossy","own_up":"regal"}`
  half_a_character | `"\ud800"`
  huge_number      | "1e999"
  nested           | `[[{"morals":["duet"]}]]`
}

// Junk is put among a list's items, or takes the place of the whole list.
type Damage = among(at: u8, junk: Junk, more: Junk?) | instead(Junk)

fn list_with(take items: List<Text>, damage: Damage?) -> Text {
  match damage {
    some(:instead(junk)) => return if junk == :nested { "true" } else { junk.json }
    some(:among(at, junk, more)) => {
      items.insert(Int(at) % (items.size + 1), junk.json)
      if more is some(last) { items.push(last.json) }
    }
    none => {}
  }

  "[{items.join(",")}]"
}

// The week is the start of a simulated fox's.
data Save { fox: u8, length: u8, morals: Set<Ending>, to_the_week: Damage?, to_the_morals: Damage? }

fn Save.moves(self) -> List<Move> {
  whole = foxes.week_of(:penitent, u64(@fox))
  whole[..Int(@length) % (whole.size + 1)]
}

fn Save.text(self) -> Text {
  moves = list_with(@moves().map(move => json.encode(move)), @to_the_week)
  found = Ending.all.filter(ending => @morals.has(ending))
  morals = list_with(found.map(ending => json.encode(ending)), @to_the_morals)
  "\{\"moves\":{moves},\"morals\":{morals}}"
}

fn Save.is_whole(self) -> Bool { @to_the_week is none and @to_the_morals is none }

fn Save.readable_morals(self) -> List<Ending> {
  Ending.all.filter(ending => @morals.has(ending) and @to_the_morals is not some(:instead(_)))
}

fn Save.junk_among_morals(self) -> Int {
  some(:among(_, _, more)) = @to_the_morals else return 0
  if more is none { 1 } else { 2 }
}

test "just what's damaged is lost, whatever the damage" (save: Save) {
  set_time_limit(120s)
  expected = Remains {
    moves: if save.to_the_week is none { save.moves() } else { none },
    morals: if save.to_the_morals is some(:instead(_)) { none } else { save.readable_morals() },
    dropped: save.junk_among_morals(),
  }

  expect remains_of(save.text()) == if save.is_whole() { none } else { some(expected) }
}

test "the morals can be read beside a week of any depth or length" {
  moves = each("[".repeat(20_000) + "]".repeat(20_000), "[{`"sleep",`.repeat(100_000)}0]")
  expect remains_of("\{\"moves\":{moves},\"morals\":[\"duet\"]}") == Remains { morals: [:duet] }
}

// Any nine numbers in a row give each kind of damage to the week with each kind to the morals.
fn draw_save(number: Int) -> Save {
  var rng = random.new(u64(number))
  Save {
    fox: u8(rng.below(256)),
    length: u8(rng.below(256)),
    morals: Set.of(List.filled_by(rng.below(5), _ => Ending.all[rng.below(Ending.all.size)])),
    to_the_week: draw_damage(edit rng, number % 3),
    to_the_morals: draw_damage(edit rng, number / 3 % 3),
  }
}

fn draw_damage(edit rng: random.Rng, kind: Int) -> Damage? {
  junk = Junk.all[rng.below(Junk.all.size)]
  match kind {
    0 => none
    1 => :among(u8(rng.below(256)), junk, Junk.all.get(rng.below(2 * Junk.all.size)))
    else => :instead(junk)
  }
}

fn open_whole(notebook: Notebook) -> BrowserTab {
  tab = open_tab("/", browser: "whole")
  save_text(tab, json.encode(notebook))
  tab
}

fn expect_the_same(tab: BrowserTab, whole: BrowserTab) {
  expect text_of(tab, ".tally, main, .fable") == text_of(whole, ".tally, main, .fable")
  expect morals_in_the_book(tab) == morals_in_the_book(whole)
}

fn is_at(tab: BrowserTab, phase: Phase) -> Bool { tab.count(css(".scene.{phase.name}")) == 1 }

// Plays on to the next morning from wherever the story is, so that something has been saved.
fn move_on(tab: BrowserTab) {
  if is_at(tab, :morning) { end_the_morning(tab) }
  if is_at(tab, :noon) { tab.click("Just watch") }
  if is_at(tab, :afternoon) { end_the_afternoon(tab) }
  if is_at(tab, :over) {
    tab.click("Begin another week")
    tab.click("Begin again")
  }
}

test "a damaged save plays on as a whole one would that had just what can be read of it" {
  set_time_limit(120s)
  (starts_over, is_full) = each((false, false), (true, false), (false, true))
  save = draw_save(each(0..9) + if starts_over { 9 } else if is_full { 18 } else { 0 })
  moves = if save.to_the_week is none { save.moves() } else { [] }
  whole = open_whole(Notebook { moves, morals: save.readable_morals() })
  tab = open_with_save(save.text())
  tab.reload()
  expect_the_same(tab, whole)
  expect saved_text(tab) == save.text()

  notice = text_of(tab, ".lost-save")
  expect notice.contains("week") == (save.to_the_week is not none)
  expect notice.contains("begins again") == (save.to_the_week is not none)
  expect notice.contains("moral") == (save.to_the_morals is not none)
  expect notice.lower_ascii().contains("a saved moral ") == (save.junk_among_morals() == 1)
  expect notice.contains("2 saved morals ") == (save.junk_among_morals() == 2)

  tab.set_storage_full(is_full)
  for both in [tab, whole] {
    if starts_over and not moves.is_empty() { start_over(both) } else { move_on(both) }
  }

  expect_the_same(tab, whole)
  expect text_of(tab, ".lost-save") == ""

  tab.set_storage_full(false)
  for both in [tab, whole] { move_on(both) }
  tab.reload()
  whole.reload()
  expect_the_same(tab, whole)
  expect text_of(tab, ".lost-save") == ""
  expect text_set_aside(tab) == if save.is_whole() { none } else { some(save.text()) }
}

test "a tab that was already open loses no moral to a damaged save, and no week that can be read" {
  set_time_limit(120s)
  is_heard = each(false, true)
  save = draw_save(each(1..9) + if is_heard { 27 } else { 36 })
  own_moral = Ending.duet
  own_moves: List<Move> = [:flatter(plain(:inky, comparison: :eagle))]
  tab = open_with_save(json.encode(Notebook { moves: own_moves, morals: [own_moral] }))
  save_text(tab, save.text(), is_heard: is_heard)

  // If it hasn't heard, this press counts only where there's no newer week to catch up with.
  if not is_heard { tab.click("Say no more today") }
  moves = if save.to_the_week is none {
    save.moves()
  } else if is_heard {
    own_moves
  } else {
    own_moves + [:end_morning]
  }

  others = save.readable_morals().filter(ending => ending != own_moral)
  whole = open_whole(Notebook { moves, morals: others + [own_moral] })
  expect_the_same(tab, whole)
  expect not text_of(tab, ".lost-save").contains("week")

  // If the save no longer shows this tab's moral, that's one of those that can't be read.
  restored = if save.readable_morals().has(own_moral) { 0 } else { 1 }
  if is_heard {
    expect text_of(tab, ".lost-save").contains("moral") == (save.junk_among_morals() > restored)
  }

  for both in [tab, whole] { move_on(both) }
  tab.reload()
  whole.reload()
  expect_the_same(tab, whole)
  expect text_set_aside(tab) == save.text()
}

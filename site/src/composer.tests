import test_tabs { open_tab }
import ./flattery { fibbing, plain }
import ./playing { compose, finish_the_day, say, skip_to, text_of }

with test_tabs

test "a compliment can't be said until it has all three parts" {
  tab = open_tab("/")
  tab.click("glossy")
  tab.click("peacock")
  expect tab.is_disabled("Say it")
  expect text_of(tab, ".aside") == "Between ourselves: She does shine, after rain."
  expect text_of(tab, ".thrill") == "♥1 | ♥2 | ♥3 | ♥1 | ♥1 | ♥1 | ♥5"
  tab.click("Sun on her wing")
  expect text_of(tab, ".sentence")
    == "“Madam, you are glossier than the peacock. I have seen the sun on your wing.”"
  expect not tab.is_disabled("Say it")
}

test "an accepted claim joins the ladder, and brings its neighbors within reach" {
  tab = open_tab("/")
  say(tab, "glossy", "peacock", "Sun on her wing")
  expect text_of(tab, ".bubble .verdict") == "She believes it"
  expect text_of(tab, ".bubble .reckoning")
    == "The stretch was 2 and your credit was 2: neighbors +2, comparison −1, evidence +1."
  expect text_of(tab, ".plaque.is-believed") == "glossy"
  expect text_of(tab, ".plaque.is-near") == "well-spoken | careful | daring | dainty | merry"
  expect tab.is_visible("1 of 7 smaller beliefs")
  expect tab.is_disabled("Say it")
    and not tab.is_checked("glossy")
    and not tab.is_checked("peacock")
}

test "her feathers answer to each change of wording" {
  tab = open_tab("/")
  compose(tab, "glossy", "hen", "Sun on her wing")
  expect text_of(tab, ".tell") == "Her feathers fluff up. She would love that to be true."
  tab.click("peacock")
  expect text_of(tab, ".tell") == "She tilts her head. It could go either way."
  tab.click("The dairy latch")
  expect text_of(tab, ".tell") == "Her hackles rise. She won't swallow that."
}

test "a leap is refused, and her suspicion counts against the next claim" {
  tab = open_tab("/")
  say(tab, "wise", "owl", "The dairy latch")
  expect text_of(tab, ".bubble .thought")
    == "I am sharp-eyed, I grant him. But wise? What is he after?"
  say(tab, "glossy", "peacock", "Sun on her wing")
  expect text_of(tab, ".bubble .verdict") == "Too far"
  expect text_of(tab, ".bubble .reckoning")
    == "The stretch was 2 and your credit was 1: neighbors +2, comparison −1, evidence +1, suspicion −1."
  expect text_of(tab, ".plaque.is-believed") == ""
}

test "she quotes the fib that another one contradicts" {
  tab = open_tab("/")
  say(tab, "glossy", "hen", "I loathe cheese")
  expect text_of(tab, ".chip:has(.used)") == "I loathe cheese used"
  say(tab, "daring", "hen", "I adore cheese")
  expect text_of(tab, ".bubble .thought")
    == "But he told me, “I loathe cheese, so why would I lie?” Which is it, fox?"
  expect text_of(tab, ".bubble .reckoning") == "She no longer believes that she is glossy."
  expect text_of(tab, ".plaque.is-believed") == ""
}

test "she names the two qualities that can't both be hers" {
  tab = open_tab("/")
  say(tab, "careful", "hen", "The dairy latch")
  say(tab, "daring", "hen", "Last winter")
  expect text_of(tab, ".bubble .thought")
    == "First I was careful, and now I am daring. Which is it, fox?"
}

// The claims know a fib only by its name. These are the words that have to disagree.
const opposite_fibs: List<List<(Text, Text)>> = [
  [
    ("They all admire you", "The whole wood admires you."),
    ("Only I admire you", "Nobody in this wood admires you but me."),
  ],
  [
    ("I knew your mother", "I knew your mother, and she was just the same."),
    ("You're my first crow", "I never met a crow before, so I am quite impartial."),
  ],
  [
    ("I loathe cheese", "I loathe cheese, so why would I lie?"),
    ("I adore cheese", "I adore cheese, and I had not even noticed yours."),
  ],
]

test "she catches each fib with its opposite, after a night and a reload" {
  pair = opposite_fibs[each(0..3)]
  first = each(0, 1)
  tab = open_tab("/")
  say(tab, "wise", "owl", pair[first].0)
  expect text_of(tab, ".bubble .verdict") == "Too far"
  finish_the_day(tab)
  tab.reload()
  say(tab, "glossy", "hen", pair[1 - first].0)
  expect text_of(tab, ".bubble .thought") == "But he told me, “{pair[first].1}” Which is it, fox?"
  expect text_of(tab, ".bubble .reckoning")
    == "It shakes none of her beliefs, but she won't forget it."
}

test "song is refused for want of smaller beliefs, even from the rung below it" {
  tab = open_tab("/")
  skip_to(tab, [
    :flatter(plain(:well_spoken)),
    :flatter(plain(:merry)),
    :flatter(plain(:eloquent)),
    :let_her_go,
    :sleep,
    :flatter(plain(:musical)),
    :flatter(fibbing(:radiant, :adore_cheese)),
  ])
  expect text_of(tab, ".summit.is-far small") == "5 of 7 smaller beliefs"
  say(tab, "a singer", "hen", "Only I admire you")
  expect text_of(tab, ".bubble .verdict") == "Too soon"
  expect text_of(tab, ".bubble .reckoning") == "She has to believe 7 smaller things first."
}

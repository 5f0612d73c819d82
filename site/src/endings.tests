import ./compliments { Comparison, Compliment, Evidence, Fib }
import ./model { Model }
import ./moves { Move }
import ./qualities { Quality }
import ./scoring { Tally }
import ./ventures { Venture }

// Reads a compliment such as "wise owl pitcher". With no third word, the evidence is a sight.
fn parse(text: Str) -> Compliment? {
  parts = text.words().list()
  quality = try Quality.from_name(parts[0])
  evidence: Evidence = match parts.get(2) {
    none => :sight(quality.theme)
    some(name) if Fib.from_name(name) is some(fib) => :fib(fib)
    some(name) => :feat(try Venture.from_name(name))
  }

  Compliment { quality, comparison: try Comparison.from_name(parts[1]), evidence }
}

// Plays a whole week, in which the fox says nothing on the mornings that aren't given. The model
// plays it too, so it works out again every total and ending that's written below.
fn week_of(mornings: [Str]) -> Week {
  var moves = List<Move>()
  for day in 0..7 {
    for text in (mornings.get(day) else "").split(',') {
      if text.is_blank() { continue }
      moves.push(:flatter(parse(text) else panic("not a compliment")))
    }

    moves.extend([:let_her_go, :sleep])
  }

  var story = Week(), expected = Model {}
  for move in moves {
    expect story.play(move)
    expected.play(move)
  }

  expect scoring.tally(story.chapters()) == expected.tally()
  expect ending_of(story) == expected.ending()
  story
}

test "a silent week ends in sour grapes" { expect ending_of(week_of([])) == :sour_grapes }

test "a week can end as duet" {
  story = week_of([
    "well_spoken nightingale, merry magpie everyone_says_so",
    "eloquent magpie knew_your_mother, clever hen",
    "careful hen pitcher, generous hen loathe_cheese, glossy peacock",
    "wise hen fox_proofing",
    "inspired hen trial, singer hen impressions",
  ])
  expect scoring.tally(story.chapters()) == Tally { cheeses: 5, happiness: 16, peace: -2 }
  expect ending_of(story) == :duet
}

test "a week can end as unsinkable" {
  story = week_of([
    "careful phoenix everyone_says_so",
    "well_spoken phoenix knew_your_mother, clever magpie inspection",
    "merry phoenix crying_the_news, eloquent magpie loathe_cheese",
    "musical magpie impressions",
    "wise owl fox_proofing, radiant hen, inspired owl",
    "singer magpie speech",
    "regal peacock",
  ])
  expect scoring.tally(story.chapters()) == Tally { cheeses: 5, happiness: 1, peace: -13 }
  expect ending_of(story) == :unsinkable
}

test "a week can end as aesop" {
  story = week_of([
    "daring eagle",
    "mighty hen, generous hen, solemn owl",
    "",
    "humble hen",
    "wise hen, musical magpie, inspired hen",
    "radiant peacock, singer hen",
    "eloquent hen",
  ])
  expect scoring.tally(story.chapters()) == Tally { cheeses: 4, happiness: -9, peace: 2 }
  expect ending_of(story) == :aesop
}

test "a week can end as captive audience" {
  story = week_of([
    "careful phoenix everyone_says_so",
    "clever owl knew_your_mother, solemn magpie loathe_cheese, wise magpie inspection",
    "",
    "",
    "musical nightingale, inspired magpie fox_proofing, radiant peacock",
    "singer hen",
  ])
  expect scoring.tally(story.chapters()) == Tally { cheeses: 5, happiness: -5, peace: -4 }
  expect ending_of(story) == :captive_audience
}

test "a week can end as fair trade" {
  story = week_of([
    "well_spoken phoenix everyone_says_so",
    "careful phoenix knew_your_mother, merry nightingale crying_the_news",
    "clever phoenix inspection, eloquent magpie impressions",
    "glossy phoenix loathe_cheese, graceful peacock",
    "",
    "dainty phoenix, musical nightingale speech",
  ])
  expect scoring.tally(story.chapters()) == Tally { cheeses: 5, happiness: 2, peace: -6 }
  expect ending_of(story) == :fair_trade
}

test "a week can end as accidental friend" {
  story = week_of([
    "well_spoken phoenix everyone_says_so",
    "careful phoenix knew_your_mother, glossy magpie loathe_cheese",
    "clever owl, merry nightingale, eloquent hen crying_the_news",
  ])
  expect scoring.tally(story.chapters()) == Tally { cheeses: 3, happiness: 8, peace: -7 }
  expect ending_of(story) == :accidental_friend
}

test "a week can end as cheesemonger" {
  story = week_of([
    "careful phoenix everyone_says_so",
    "well_spoken phoenix, merry magpie",
    "glossy phoenix, eloquent magpie knew_your_mother",
    "dainty phoenix, musical magpie impressions",
    "",
    "",
    "graceful phoenix, regal phoenix loathe_cheese",
  ])
  expect scoring.tally(story.chapters()) == Tally { cheeses: 5, happiness: -3, peace: -4 }
  expect ending_of(story) == :cheesemonger
}

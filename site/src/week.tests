import ./endings { Ending, ending_of }
import ./flattery { citing, fibbing, meddle_in, plain, up_to_the_opera, watch }
import ./foxes
import ./model { Model }
import ./scoring { Tally, tally }

const monday: List<Move> = [
  :flatter(plain(:glossy, comparison: :peacock)),
  :flatter(plain(:well_spoken, comparison: :magpie)),
]

test "the cheese falls once she's pleased enough, which ends the talk" {
  var week = replay(monday[..1])
  expect week.today.pleasure() == 3 and not week.today.is_cheese_won()
  expect week.play(monday[1])
  expect week.today.pleasure() == 5 and week.today.is_cheese_won()
  expect not week.play(:flatter(plain(:careful)))
}

test "she listens to three compliments a morning" {
  var week = Week()
  for _ in 0..3 {
    expect week.play(:flatter(plain(:inky, comparison: :peacock)))
  }

  expect week.today.pleasure() == 3
  expect not week.play(:flatter(plain(:glossy)))
}

test "a venture can win the cheese that flattery didn't, but not a second one" {
  raid: List<Move> = [
    :flatter(plain(:daring)),
    :flatter(fibbing(:clever, :only_i_notice)),
    :let_her_go,
  ]
  week = replay(raid)
  expect week.today.cheese_attempt()?.venture == :dairy_raid
  expect tally(week.chapters()) == Tally { cheeses: 1, happiness: 2, peace: 2 }

  both = replay([:flatter(plain(:well_spoken, comparison: :nightingale))] + raid)
  expect both.today.cheese_attempt() is none
  expect tally(both.chapters()) == Tally { cheeses: 1, happiness: 3, peace: 1 }
}

test "the accomplice can't be paid with a cheese that the same afternoon would win" {
  week = replay([
    :flatter(plain(:daring)),
    :flatter(fibbing(:clever, :only_i_notice)),
    :flatter(fibbing(:mighty, :loathe_cheese)),
    :end_morning,
  ])
  expect week.crow.plans() == [:dairy_raid, :duel] and week.forecast(none).is_cheese_won()
  expect week.obstacle_to(:duel) == :no_cheese and not week.allows(:meddle(:duel))
}

test "the fox chooses once, at noon, and only among her plans" {
  var week = replay(monday)
  expect not week.play(:meddle(:parade))
  expect week.play(:end_morning) and not week.play(:meddle(:inspection))
  expect week.play(each(:meddle(:parade), :let_her_go))
  expect not week.play(:meddle(:crying_the_news)) and not week.play(:let_her_go)
}

test "the fox can cite only a triumph that has happened" {
  boast = Compliment { quality: :dainty, comparison: :hen, evidence: :feat(:parade) }
  expect not Week().allows(:flatter(boast))
  expect replay(monday + [:let_her_go, :sleep]).allows(:flatter(boast))
}

test "a remark records the beliefs that it cost her" {
  week = replay([
    :flatter(fibbing(:glossy, :loathe_cheese)),
    :flatter(fibbing(:well_spoken, :adore_cheese)),
  ])
  expect praise_in(week.today.remarks).map(praise => praise.shaken) == [[], [:glossy]]
}

test "on Sunday she remembers what she refused on Monday" {
  refused = fibbing(:humble, :loathe_cheese)
  var week = replay([:flatter(refused)])
  for _ in 0..6 { expect week.play(:let_her_go) and week.play(:sleep) }

  expect week.today.day == :sunday and week.crow.beliefs.is_empty()
  expect week.play(:flatter(each(plain(:regal), fibbing(:glossy, :adore_cheese))))
  expect praise_in(week.today.remarks).map(praise => praise.verdict) == [:contradicts(refused)]
}

test "the week ends on Sunday night" {
  var week = Week()
  for day in Day.all {
    expect week.today.day == day and not week.play(:sleep)
    expect week.play(:let_her_go) and not week.play(:let_her_go)
    expect week.play(:sleep)
  }

  expect week.phase == :over and week.chapters().size == 7
  expect not week.play(:sleep) and not week.play(:flatter(plain(:glossy)))
}

test "the chapters record all that she heard and did" (mornings: List<List<Compliment>>) {
  var week = Week()
  for morning in mornings {
    for compliment in morning { _ = week.play(:flatter(compliment)) }
    _ = week.play(:let_her_go)
    _ = week.play(:sleep)
  }

  remarks = week.chapters().flat_map(chapter => chapter.remarks)
  expect praise_in(remarks).map(praise => praise.compliment) == week.crow.heard
  expect week.chapters().flat_map(chapter => chapter.attempts) == week.crow.attempts
}

fn play_beside_the_model(moves: [Move]) -> Week {
  var week = Week(), expected = Model {}
  for move in moves {
    if move is :flatter(compliment) {
      weighing = week.crow.weigh(compliment)
      expect weighing.credit() - weighing.stretch == expected.margin(compliment)
      expect week.crow.feathers_at(compliment) == expected.feathers(compliment)
      expect week.crow.judge(compliment) == expected.verdict(compliment)
    }

    expect Quality.all.filter(quality => week.allows(:own_up(quality)))
      == Quality.all.filter(quality => expected.allows(:own_up(quality)))
    if week.phase == :noon {
      expect week.crow.plans() == expected.plans().map(deed => deed.venture)
      expect Venture.all.filter(target => week.allows(:meddle(target)))
        == Venture.all.filter(target => expected.allows(:meddle(target)))
    }

    expect week.play(move) == expected.allows(move)
    expected.play(move)
    expect (Int(week.today.day), week.phase) == (expected.day, expected.phase)
    expect week.crow.beliefs == Set.of(expected.believed)
    expect week.crow.suspicion == expected.suspicion
    expect week.crow.has_found_out == expected.is_found_out
    expect week.crow.attempts == expected.done.map(deed => Attempt {
      venture: deed.venture,
      is_meddled: deed.trick != :honest,
    })

    expect Quality.all.filter(quality => week.crow.has_seen_proved(quality))
      == Quality.all.filter(quality => expected.mark(quality) == "seen proved")
    expect larder(week.chapters()).map(day => Int(day)) == expected.held
    expect week.crow.feats() == expected.citable()
    expect week.today.pleasure() == expected.hearts
    expect week.today.day.grip == model.grips[expected.day]
    expect tally(week.chapters()) == expected.tally()
    expect ending_of(week) == expected.ending()
  }

  week
}

test "any moves at all go as the model says" (moves: List<Move>) {
  _ = play_beside_the_model(moves)
}

test "any fox's week goes as the model says" (seed: u64) {
  _ = play_beside_the_model(foxes.week_of(:watcher, seed))
}

test "any meddler's week goes as the model says" (seed: u64) {
  _ = play_beside_the_model(foxes.week_of(:meddler, seed))
}

test "any penitent's week goes as the model says" (seed: u64) {
  _ = play_beside_the_model(foxes.week_of(:penitent, seed))
}

test "between them, the penitents own up to all that can be, and meet every hindrance" {
  set_time_limit(120s)
  var confessed = Set<Quality>(), met = Set<Hindrance>()
  for moves in foxes.weeks_of(:penitent, count: 300) {
    _ = play_beside_the_model(moves)
    var week = Week()
    for move in moves {
      is_played = week.play(move)
      :own_up(quality) = move else continue
      if is_played {
        confessed.add(quality)
      } else if week.hindrance_to(quality) is some(hindrance) {
        met.add(hindrance)
      }
    }
  }

  expect Quality.all.filter(quality => not confessed.has(quality))
    == [:inky, :loud, :sharp_eyed, :hardy, :singer]
  expect met.size == Conviction.all.size + 1
}

test "between them, the meddlers meddle in every venture and earn every moral" {
  set_time_limit(120s)
  var meddled = Set<Venture>(), reached = Set<Ending>()
  for moves in foxes.weeks_of(:meddler) {
    week = play_beside_the_model(moves)
    for attempt in week.crow.attempts {
      if attempt.is_meddled { meddled.add(attempt.venture) }
    }

    reached.add(ending_of(week))
  }

  expect Venture.all.filter(venture => not meddled.has(venture)) == []
  expect Ending.all.filter(ending => not reached.has(ending)) == []
}

test "between them, foxes who only watch bring about every venture and the other eight morals" {
  var attempted = Set<Venture>(), reached = Set<Ending>()
  for moves in foxes.weeks_of(:watcher) {
    week = play_beside_the_model(moves)
    for attempt in week.crow.attempts { attempted.add(attempt.venture) }
    reached.add(ending_of(week))
  }

  expect Venture.all.filter(venture => not attempted.has(venture)) == []
  expect Ending.all.filter(ending => not reached.has(ending)) == [:hired_nightingale, :found_out]
}

test "a bad song before the nightingale was hired gives nothing away" {
  week = play_beside_the_model(up_to_the_opera + watch + meddle_in(:encore))
  expect not week.crow.has_found_out and week.crow.has_seen_proved(:singer)
  expect not week.crow.feats().has(:encore)
  expect week.forecast(none).is_found_out and not week.forecast(:encore).is_found_out
}

// She can sing by Thursday, and on Friday two new beliefs each call for a song.
const two_songs: List<Move> = [
  :flatter(plain(:glossy)),
  :flatter(plain(:well_spoken)),
  :flatter(plain(:careful)),
  :let_her_go,
  :sleep,
  :flatter(plain(:merry)),
  :flatter(plain(:eloquent)),
  :flatter(plain(:clever)),
  :let_her_go,
  :sleep,
  :flatter(fibbing(:generous, :only_i_notice)),
  :flatter(citing(:wise, :inspection)),
  :flatter(citing(:inspired, :fox_proofing)),
  :let_her_go,
  :sleep,
  :flatter(plain(:graceful)),
  :flatter(fibbing(:singer, :loathe_cheese)),
  :let_her_go,
  :sleep,
  :flatter(plain(:regal)),
  :flatter(plain(:musical)),
]

test "rigging one of two bad songs is found out that afternoon, whichever comes first" {
  expect replay(two_songs).crow.plans() == [:royal_concert, :opera]
  expect not play_beside_the_model(two_songs + watch).crow.has_found_out
  expect play_beside_the_model(
    two_songs + meddle_in(each(:royal_concert, :opera))
  ).crow.has_found_out
}

test "a spoiled ballad isn't asked for again, but a spoiled By Request is" {
  ballad = up_to_the_opera + watch + [:flatter(citing(:inspired, :trial))]
  expect play_beside_the_model(ballad + meddle_in(:comic_song)).crow.plans() == [:encore]
  expect play_beside_the_model(ballad + watch + meddle_in(:by_request)).crow.plans()
    == [:by_request]
}

test "the fox can own up only while she's listening" {
  (moves, is_allowed) = each(
    (monday[..1].list(), true),
    (monday, false),
    (monday[..1] + [:flatter(plain(:inky)), :flatter(plain(:wise))], false),
    (monday[..1] + [:end_morning], false),
  )
  expect play_beside_the_model(moves).allows(:own_up(:glossy)) == is_allowed
}

test "once she has found him out, he can own up to what only rigging had proved" {
  rigged = up_to_the_opera + meddle_in(:opera) + [:flatter(plain(:graceful))]
  expect replay(rigged).hindrance_to(:musical) == :conviction(:seen_proved)
  week = play_beside_the_model(rigged + watch + [:own_up(:musical)])
  expect week.crow.has_found_out and not week.crow.holds(:musical) and week.crow.suspicion == 0
}

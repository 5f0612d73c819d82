import ./flattery { fibbing, plain }

fn believing(qualities: [Quality]) -> Crow {
  var crow = Crow()
  for quality in qualities {
    compliment = if quality == :radiant { fibbing(quality, :adore_cheese) } else { plain(quality) }
    expect crow.hear(compliment) == :persuaded
  }

  crow
}

test "she weighs a claim against the nearest thing that she holds" {
  weighing = believing([:well_spoken, :merry])
    .weigh(fibbing(:eloquent, :only_i_notice, comparison: :phoenix))
  expect weighing == Weighing {
    footing: :merry,
    stretch: 3,
    support: 1,
    comparison: -3,
    evidence: 2,
    suspicion: 0,
  }

  expect weighing.credit() == 0
}

test "a claim that's too far becomes believable once a neighbor is" {
  expect Crow().judge(plain(:merry)) == :too_far
  expect believing([:well_spoken]).judge(plain(:merry)) == :persuaded
  expect believing([:well_spoken]).judge(plain(:merry, comparison: :nightingale)) == :too_far
  expect believing([:well_spoken, :glossy]).judge(plain(:merry, comparison: :nightingale))
    == :persuaded
}

test "song waits for a seventh smaller belief, however close it is" {
  var crow = believing([:well_spoken, :merry, :eloquent, :musical, :radiant, :glossy])
  song = fibbing(:singer, :only_i_notice)
  expect crow.judge(song) == :too_soon and crow.feathers_at(song) == :bristling
  expect crow.hear(plain(:careful)) == :persuaded
  expect crow.hear(song) == :persuaded

  // From then on she notices a contradiction, but gives up nothing.
  expect crow.hear(plain(:daring)) == :contradicts(plain(:careful))
  expect crow.beliefs.size == 8
}

test "a contradiction costs her the belief that it contradicts" {
  var crow = believing([:careful, :glossy])
  expect crow.hear(plain(:daring)) == :contradicts(plain(:careful))
  expect crow.beliefs == Set.of([Quality.glossy]) and crow.suspicion == 2
  expect crow.judge(plain(:careful)) == :contradicts(plain(:daring))
}

test "she remembers even a compliment that she refused" {
  var crow = Crow()
  expect crow.hear(fibbing(:wise, :loathe_cheese)) == :too_far
  crow.sleep()
  expect crow.hear(fibbing(:glossy, :adore_cheese)) == :contradicts(fibbing(:wise, :loathe_cheese))
}

test "a fib that she has heard before is worth nothing" {
  var crow = Crow()
  _ = crow.hear(fibbing(:glossy, :only_i_notice))
  expect crow.weigh(fibbing(:well_spoken, :only_i_notice)).evidence == 0
  expect crow.weigh(fibbing(:well_spoken, :loathe_cheese)).evidence == 2
}

test "refusals make her suspicious, and sleep or an old truth calms her" {
  var crow = Crow()
  for _ in 0..4 { _ = crow.hear(plain(:wise)) }
  expect crow.suspicion == 3 and crow.judge(plain(:glossy)) == :too_far
  crow.sleep()
  expect crow.hear(plain(:inky)) == :reassured
  expect crow.suspicion == 1 and crow.beliefs.is_empty()
}

test "her feathers waver on both sides of the line" {
  crow = Crow()
  expect crow.feathers_at(plain(:glossy, comparison: :magpie)) == :fluffed
  just_enough = plain(:glossy, comparison: :peacock)
  expect crow.feathers_at(just_enough) == :wavering and crow.judge(just_enough) == :persuaded
  just_short = fibbing(:glossy, :only_i_notice, comparison: :phoenix)
  expect crow.feathers_at(just_short) == :wavering and crow.judge(just_short) == :too_far
  expect crow.feathers_at(plain(:glossy, comparison: :phoenix)) == :bristling
}

test "no contradiction shakes a belief that a triumph has proved" {
  var crow = believing([:careful, :glossy, :dainty])
  expect ventures_of(crow.go_out(none)) == [:borrowed_plumes, :inspection]
  expect crow.feats() == [:inspection]
  expect crow.has_seen_proved(:careful) and not crow.has_seen_proved(:dainty)
  expect crow.hear(plain(:daring)) == :contradicts(plain(:careful))
  expect crow.hear(plain(:mighty)) == :contradicts(plain(:dainty))
  expect crow.holds(:careful) and not crow.holds(:dainty)
}

test "a denied fib takes every belief that it was told for, and no other" {
  var crow = believing([:well_spoken])
  expect crow.hear(fibbing(:glossy, :loathe_cheese)) == :persuaded
  expect crow.hear(fibbing(:careful, :only_i_notice)) == :persuaded

  // The fib didn't persuade her of this one, but it has tainted it.
  expect crow.hear(fibbing(:clever, :loathe_cheese, comparison: :phoenix)) == :too_far
  expect crow.hear(plain(:clever)) == :persuaded

  expect crow.hear(fibbing(:well_spoken, :adore_cheese))
    == :contradicts(fibbing(:glossy, :loathe_cheese))
  expect crow.beliefs == Set.of([Quality.well_spoken, :careful])
}

test "a confession takes one belief and two points of suspicion, and unsays nothing" {
  (refusals, left) = each((0, 0), (1, 0), (2, 0), (3, 1))
  var crow = believing([:glossy, :dainty])
  for _ in 0..refusals { expect crow.hear(plain(:wise)) == :too_far }
  crow.hear_confession(:dainty)
  expect crow.beliefs == Set.of([Quality.glossy]) and crow.suspicion == left
  expect crow.plans() == [:parade]
  expect crow.judge(plain(:mighty)) == :contradicts(plain(:dainty))
}

test "she is sure of what she has seen proved, but not of what went badly" {
  var crow = believing([:careful, :glossy, :dainty])
  expect crow.conviction_about(:careful) is none
  _ = crow.go_out(none)
  expect crow.conviction_about(:careful) == :seen_proved
  expect crow.conviction_about(:inky) == :seen_proved
  expect crow.conviction_about(:dainty) is none
}

test "a singer can spare an eighth smaller belief, but not a seventh, and never her song" {
  var crow = believing([:well_spoken, :merry, :eloquent, :musical, :radiant, :glossy, :careful])
  expect crow.conviction_about(:glossy) is none
  expect crow.hear(fibbing(:singer, :only_i_notice)) == :persuaded
  expect crow.conviction_about(:glossy) == :song_rests_on_it
  expect crow.hear(plain(:dainty)) == :persuaded
  expect crow.conviction_about(:singer) == :song and crow.conviction_about(:glossy) is none
  crow.hear_confession(:glossy)
  expect crow.conviction_about(:dainty) == :song_rests_on_it
}

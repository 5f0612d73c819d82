// A week of cheeses. Each morning the fox flatters, and each afternoon the crow acts on it. This
// file says what is always true of a week, and what each move does to it.
import ./attempts { Attempt, ventures_of }
import ./chapters { Chapter, Praise, Remark, praise_in }
import ./compliments { Compliment }
import ./crow { Conviction, Crow }
import ./days { Day }
import ./moves { Move }
import ./qualities { Quality }
import ./scoring { larder }
import ./ventures { Venture }

part week/allowing

pub const compliments_a_day = 3
pub const suspicion_that_stops_meddling = 2

// At noon the fox sees her plans, if she has any, and chooses what to do about them.
pub type Phase = morning | noon | afternoon | over

pub type Week {
  pub readonly crow: Crow = Crow(),
  pub readonly past: List<Chapter> = [],
  pub readonly today: Chapter = Chapter { day: :monday },
  pub readonly phase: Phase = :morning,
}
  claim @past.size == Int(@today.day) and @today.remarks.size <= compliments_a_day
  // Each of the day's ventures names at least one belief, and only beliefs that she has.
  claim if @phase is :morning | :noon { @today.attempts.is_empty() }
  claim every attempt in @today.attempts {
    not attempt.venture.beliefs.is_empty()
      and every belief in attempt.venture.beliefs { @crow.beliefs.has(belief) }
  }
  // By the end of any afternoon, she has acted on everything that she believes.
  claim (@phase is :morning | :noon and not @today.remarks.is_empty())
    or every belief in @crow.beliefs { ventures.has_acted_on(ventures_of(@crow.attempts), belief) }
  // She remembers every compliment and venture that the fable has since Monday, and no other.
  claim @crow.heard == all_praise_in(@past, @today).map(praise => praise.compliment)
  claim @crow.attempts == attempts_in(@past, @today)
  claim notices_every_contradiction(all_praise_in(@past, @today))
  // The fox never gets credit for a triumph that she hasn't had.
  claim every said in @crow.heard {
    if said.evidence is :feat(venture) {
      any attempt in @crow.attempts { attempt.venture == venture and attempt.happiness() > 0 }
    }
  }
  // He owns up at most once a morning.
  claim every chapter in @past { confessions_in(chapter) <= 1 }
  claim confessions_in(@today) <= 1
  // He meddles at most once an afternoon, and never spends a cheese that he doesn't hold.
  claim every at, chapter in @past { Int(chapter.day) == at and is_fair(@past[..at], chapter) }
  claim is_fair(@past, @today)
  // The fable says that she found him out exactly when she did.
  claim @crow.has_found_out
    == (@today.is_found_out or any chapter in @past { chapter.is_found_out })
  claim if @phase is :morning | :noon { not @today.is_found_out }
  claim if @phase == :over { @today.day == :sunday }
  // The fable is only ever added to.
  claim every method {
    remarks_in(old @past, old @today).is_prefix_of(remarks_in(@past, @today))
      and attempts_in(old @past, old @today).is_prefix_of(attempts_in(@past, @today))
  }

spec fn remarks_in(past: [Chapter], today: Chapter) -> [Remark] {
  past.flat_map(chapter => chapter.remarks) + today.remarks
}

spec fn all_praise_in(past: [Chapter], today: Chapter) -> [Praise] {
  past.flat_map(chapter => praise_in(chapter.remarks)) + praise_in(today.remarks)
}

spec fn attempts_in(past: [Chapter], today: Chapter) -> [Attempt] {
  past.flat_map(chapter => chapter.attempts) + today.attempts
}

spec fn confessions_in(chapter: Chapter) -> Int {
  chapter.remarks.count(remark => remark is :confession(_))
}

// No two attempts are meddled in. Rigging always costs a cheese, and nothing else does. It's one
// that he won on an earlier day or that fell this morning, and he hasn't spent it before.
spec fn is_fair(earlier: [Chapter], chapter: Chapter) -> Bool {
  (every later in 0..chapter.attempts.size {
    every sooner in 0..later {
      not (chapter.attempts[sooner].is_meddled and chapter.attempts[later].is_meddled)
    }
  })
    and (chapter.spent is not none) == (any attempt in chapter.attempts { attempt.is_rigged() })
    and if chapter.spent is some(day) {
      (every other in earlier { other.spent != day })
        and ((day == chapter.day and chapter.is_cheese_dropped())
          or any other in earlier { other.day == day and other.is_cheese_won() })
    }
}

// She objects to exactly the compliments that contradict an earlier one, whatever she made of that.
spec fn notices_every_contradiction(remarks: [Praise]) -> Bool {
  every later in 0..remarks.size {
    (remarks[later].verdict is :contradicts(_)) == any earlier in 0..later {
      remarks[later].compliment.contradicts(remarks[earlier].compliment)
    }
  }
}

pub fn Week.new() -> Week {
  claim result.today.day == :monday and result.phase == :morning
  claim result.crow.heard.is_empty() and result.crow.suspicion == 0

  Week {}
}

pub fn Week.chapters(self) -> List<Chapter> { @past + [@today] }

pub fn replay(moves: [Move]) -> Week {
  claim never panics
  claim identical(some(result), week_after(moves))

  var week = Week()
  for at, move in moves {
    invariant identical(some(week), week_after(moves[..at]))

    _ = week.play(move)
  }

  week
}

// Each move is played on the week that the ones before it left.
spec fn week_after(moves: [Move]) -> Week? {
  latest = moves.last() else return Week()
  after_move(try week_after(moves[..moves.size - 1]), latest)
}

// This is for claims. It's optional since, to a proof, a call that doesn't return gives none.
fn after_move(take week: Week, move: Move) -> Week? {
  _ = week.play(move)
  week
}

// Returns false, and changes nothing, for a move that can't be made now.
pub fn Week.play(edit self, move: Move) -> Bool {
  claim result == (old self).allows(move)
  claim result or identical(self, old self)

  // The week can always go on, a day at a time, until Sunday night.
  claim match (old @phase, move) {
    (:morning, :end_morning) => @phase is :noon | :afternoon and @today.day == old @today.day
    (:morning | :noon, :let_her_go) => @phase == :afternoon and @today.day == old @today.day
    (:noon, :meddle(_)) if result => @phase == :afternoon and @today.day == old @today.day
    (:afternoon, :sleep) if old @today.day == :sunday => @phase == :over
    (:afternoon, :sleep) => @phase == :morning and Int(@today.day) == Int(old @today.day) + 1
    else => @phase == old @phase and @today.day == old @today.day
  }

  // She hears each compliment just as it was paid, and hears nothing else.
  claim match move {
    :flatter(compliment) if result => @crow.heard == old @crow.heard + [compliment]
    :own_up(quality) if result => @crow.heard == old @crow.heard and every belief: Quality {
      @crow.beliefs.has(belief) == ((old @crow.beliefs).has(belief) and belief != quality)
    }
    else => @crow.heard == old @crow.heard and @crow.beliefs == old @crow.beliefs
  }

  // Nothing else happens to her, so all that's claimed of a hearing and a night holds in a week.
  claim if result {
    match move {
      :flatter(compliment) => @crow == crow.after_hearing(old @crow, compliment)
      :own_up(_) => @crow.suspicion == max(old @crow.suspicion - 2, 0)
      :sleep if @phase == :morning => @crow.suspicion == max(old @crow.suspicion - 1, 0)
      _ if @crow.has_found_out != old @crow.has_found_out => @crow.suspicion == 3
      :meddle(target) if target.is_triumph() => @crow.suspicion == old @crow.suspicion + 2
      else => @crow.suspicion == old @crow.suspicion
    }
  }

  // No move at all costs her song, or anything that she has seen proved.
  claim every quality: Quality {
    if (old @crow).has_seen_proved(quality) { @crow.holds(quality) }
  }

  claim if (old @crow.beliefs).has(:singer) { @crow.beliefs.has(:singer) }

  // Owning up uses one compliment and gives no pleasure, and the rest of the fable is as it was.
  claim if result and move is :own_up(quality) {
    @today.remarks == old @today.remarks + [Remark.confession(quality)]
      and @today == Chapter { ..old @today, remarks: @today.remarks }
      and @today.pleasure() == (old @today).pleasure()
      and @past == old @past
      and @crow.attempts == old @crow.attempts
  }

  // It costs nothing to look at her plans.
  claim if @phase == :noon {
    @crow == old @crow and @today == old @today and @past == old @past
  }

  // The afternoon goes just as its forecast said, and she finds him out exactly when that warned of
  // it.
  spec is_choice = (old self).allows(move) and (move is :let_her_go | :meddle(_))
  spec foreseen = (old self).forecast(if move is :meddle(target) { some(target) } else { none })
  claim if is_choice { @today == foreseen }
  claim (@crow.has_found_out != old @crow.has_found_out) == (is_choice and foreseen.is_found_out)

  if not @allows(move) { return false }
  match move {
    :flatter(compliment) => @flatter(compliment)
    :own_up(quality) => @own_up(quality)
    :end_morning if not @crow.plans().is_empty() => @phase = :noon
    :end_morning | :let_her_go => @spend_afternoon(none)
    :meddle(target) => @spend_afternoon(target)
    :sleep => @sleep()
  }

  true
}

fn Week.flatter(edit self, compliment: Compliment) {
  proved require @allows(:flatter(compliment))

  // The fable records her own weighing and verdict, and just the beliefs that she lost.
  claim @today.remarks.last() is some(:praise(remark))
    and remark.compliment == compliment
    and remark.weighing == (old @crow).weigh(compliment)
    and remark.verdict == (old @crow).judge(compliment)
    and every belief: Quality {
      remark.shaken.has(belief)
        == ((old @crow).beliefs.has(belief) and not @crow.beliefs.has(belief))
    }

  spec earlier = all_praise_in(@past, @today)
  weighing = @crow.weigh(compliment)
  held = Quality.all.filter(quality => @crow.holds(quality))
  prove every quality: Quality { held.has(quality) == @crow.holds(quality) }
  verdict = @crow.hear(compliment)
  shaken = held.filter(quality => not @crow.holds(quality))
  prove every quality: Quality {
    shaken.has(quality) == (held.has(quality) and not @crow.holds(quality))
  }

  praise = Praise { compliment, weighing, verdict, shaken }
  spec expected = earlier + [praise]
  @today.remarks.push(:praise(praise))
  prove all_praise_in(@past, @today) == expected
}

fn Week.own_up(edit self, quality: Quality) {
  proved require @allows(:own_up(quality))

  @crow.hear_confession(quality)
  @today.remarks.push(:confession(quality))
}

// Today's chapter as it will stand if the fox meddles in `target`, or with none, just watches.
pub fn Week.forecast(self, target: Venture?) -> Chapter {
  outing = @crow.prospects(target)
  is_rigging = outing.any(attempt => attempt.is_rigged())
  Chapter {
    ..@today,
    attempts: outing,
    spent: if is_rigging { larder(@chapters()).last() } else { none },
    is_found_out: @crow.would_find_out(outing),
  }
}

fn Week.spend_afternoon(edit self, target: Venture?) {
  proved require @phase is :morning | :noon
  proved require if target is some(venture) { @allows(:meddle(venture)) }
  claim @phase == :afternoon and @today == (old self).forecast(target)
  claim @crow.suspicion == match target {
    _ if @crow.has_found_out != old @crow.has_found_out => 3
    some(venture) if venture.is_triumph() => old @crow.suspicion + 2
    else => old @crow.suspicion
  }

  spec foreseen = @forecast(target)
  prove if foreseen.spent is some(day) { larder(@chapters()).has(day) }

  // So he holds the cheese that he spends, which is what the week's own claim asks.
  prove is_fair(@past, foreseen)
  @today = @forecast(target)
  _ = @crow.go_out(target)
  @phase = :afternoon
}

fn Week.sleep(edit self) {
  proved require @phase == :afternoon

  if @today.day == :sunday {
    @phase = :over
    return
  }

  tomorrow = Day.all[@past.size + 1]
  @past.push(replace(edit @today, Chapter { day: tomorrow }))
  @phase = :morning
  @crow.sleep()
}

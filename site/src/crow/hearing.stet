// Her verdict on a compliment, and what that does to her beliefs and her suspicion.
part of crow

pub type Verdict = persuaded | reassured | too_far | too_soon | contradicts(earlier: Compliment)

pub fn Verdict.is_accepted(self) -> Bool { self is :persuaded | :reassured }

pub fn Crow.judge(self, compliment: Compliment) -> Verdict {
  if @heard.first_where(earlier => compliment.contradicts(earlier)) is some(earlier) {
    return :contradicts(earlier)
  }

  if @is_too_soon_for(compliment.quality) { return :too_soon }
  weighing = @weigh(compliment)
  if weighing.credit() < weighing.stretch { return :too_far }
  if @holds(compliment.quality) { :reassured } else { :persuaded }
}

pub fn Crow.hear(edit self, compliment: Compliment) -> Verdict {
  spec quality = compliment.quality
  spec weighing = (old self).weigh(compliment)
  spec credit = weighing.support + weighing.comparison + weighing.evidence - old @suspicion
  spec is_contradiction = any earlier in old @heard { compliment.contradicts(earlier) }

  claim result == (old self).judge(compliment)

  // She forgets nothing, notices every contradiction, and imagines none.
  claim @heard == old @heard + [compliment]
  claim (result is :contradicts(_)) == is_contradiction
  claim if result is :contradicts(earlier) {
    (old @heard).has(earlier) and compliment.contradicts(earlier)
  }

  // She accepts exactly the claims that are consistent, in good time and close enough.
  claim result.is_accepted()
    == (not is_contradiction
      and not (old self).is_too_soon_for(quality)
      and weighing.stretch <= credit)
  claim if result.is_accepted() { @holds(quality) }
  claim (result == :persuaded) == (result.is_accepted() and not (old self).holds(quality))
  claim (result == :reassured) == (result.is_accepted() and (old self).holds(quality))
  claim (result == :too_soon) == (not is_contradiction and (old self).is_too_soon_for(quality))

  claim @suspicion == match result {
    :persuaded => old @suspicion
    :reassured => max(old @suspicion - 1, 0)
    :too_far | :too_soon => min(old @suspicion + 1, 3)
    :contradicts(_) => min(old @suspicion + 2, 3)
  }

  // However the fox dresses it up, she never takes a leap.
  claim if result.is_accepted() {
    any near: Quality {
      (old self).holds(near) and (near == quality or near.is_next_to(quality))
    }
  }

  claim if result.is_accepted() {
    quality.rung <= 1 or any belief in old @beliefs { belief.rung >= quality.rung - 1 }
  }

  // A compliment adds a belief only if she accepts it.
  claim every belief in @beliefs {
    (old @beliefs).has(belief) or (belief == quality and result == :persuaded)
  }

  // It takes exactly the beliefs that were praised in a compliment that it contradicts, unless a
  // triumph has proved them or she thinks that she can sing.
  claim every belief in old @beliefs {
    is_secure = (old self).has_seen_proved(belief) or (old @beliefs).has(:singer)
    @beliefs.has(belief) == (is_secure or not is_disputed(belief, old @heard, compliment))
  }

  verdict = @judge(compliment)
  if verdict is :contradicts(_) { @doubt_what_clashes_with(compliment) }
  @suspicion = (@suspicion + suspicion_from(verdict)).clamp(0, most_suspicion)
  @heard.push(compliment)
  if verdict == :persuaded { @beliefs.add(compliment.quality) }
  verdict
}

spec fn is_disputed(belief: Quality, heard: [Compliment], latest: Compliment) -> Bool {
  any earlier in heard { earlier.quality == belief and latest.contradicts(earlier) }
}

// This is for claims, which can't call a method that edits her.
pub fn after_hearing(take listener: Crow, compliment: Compliment) -> Crow {
  _ = listener.hear(compliment)
  listener
}

table suspicion_from(verdict: Verdict) -> Int {
  :persuaded            => 0
  :reassured            => -1
  :too_far or :too_soon => 1
  :contradicts(_)       => 2
}

// A crow who thinks that she can sing is past doubting herself.
fn Crow.doubt_what_clashes_with(edit self, compliment: Compliment) {
  if @beliefs.has(:singer) { return }
  for at, earlier in @heard {
    invariant not @beliefs.has(:singer)

    // This spares the claims of `hear` a long search.
    invariant every belief in old @beliefs {
      @beliefs.has(belief)
        == (@has_seen_proved(belief) or not is_disputed(belief, @heard[..at], compliment))
    }

    if @has_seen_proved(earlier.quality) { continue }
    if compliment.contradicts(earlier) { @beliefs.swap_remove(earlier.quality) }
  }
}

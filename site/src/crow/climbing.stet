// The proof that each claim that she accepts makes its neighbors easier to swallow.
part of crow

// Each new belief lends support to its neighbors, and puts nothing farther out of reach.
pub proof fn makes_neighbors_easier(before: Crow, after: Crow, belief: Quality, next: Compliment) {
  require not before.holds(belief)
  require every other: Quality {
    after.holds(other) == (before.holds(other) or other == belief)
  }

  claim after.weigh(next).stretch <= before.weigh(next).stretch
  claim after.weigh(next).support
    == before.weigh(next).support + (if belief.is_next_to(next.quality) { 1 } else { 0 })

  count_differs_at(
    Quality.all,
    Int(belief),
    other => after.is_supported_by(next.quality, other),
    other => before.is_supported_by(next.quality, other),
  )
}

// The same goes for a real hearing. A claim that she accepts brings each neighbor at least a point
// nearer, and sets no other claim back, unless the fox means to use the same fib or triumph again.
pub proof fn acceptance_paves_the_way(before: Crow, accepted: Compliment, next: Compliment) {
  require before.judge(accepted).is_accepted()
  require next.evidence != accepted.evidence or next.evidence is :sight(_)
  require after_hearing(before, accepted) returns _

  claim shortfall(after_hearing(before, accepted), next) <= shortfall(before, next)
  claim if not before.holds(accepted.quality) and accepted.quality.is_next_to(next.quality) {
    shortfall(after_hearing(before, accepted), next) < shortfall(before, next)
  }

  // What she would have accepted, she still would, unless it contradicts what she has just heard.
  claim if before.judge(next).is_accepted() {
    after_hearing(before, accepted).judge(next).is_accepted() == not next.contradicts(accepted)
  }

  after = after_hearing(before, accepted)
  prove after.weigh(next).evidence == before.weigh(next).evidence
  if before.holds(accepted.quality) {
    prove after.beliefs == before.beliefs
    prove every other: Quality { after.holds(other) == before.holds(other) }
    prove after.weigh(next).stretch == before.weigh(next).stretch
    count_same(
      Quality.all,
      other => after.is_supported_by(next.quality, other),
      other => before.is_supported_by(next.quality, other),
    )
  } else {
    makes_neighbors_easier(before, after, accepted.quality, next)
  }
}

spec fn shortfall(listener: Crow, compliment: Compliment) -> Int {
  listener.weigh(compliment).stretch - listener.weigh(compliment).credit()
}

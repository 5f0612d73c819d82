// How far a compliment stretches her, what credit it has, and what her feathers show of that.
part of crow

// Of all that she holds, this is what lies closest to the quality.
pub fn Crow.footing_for(self, quality: Quality) -> Quality {
  claim @holds(result)
  claim every other: Quality {
    if @holds(other) { result.distance_to(quality) <= other.distance_to(quality) }
  }

  var nearest = Quality.inky
  for at, other in Quality.all {
    // Without this, the proof takes a long search.
    invariant every seen in Quality.all[..at] {
      if @holds(seen) { nearest.distance_to(quality) <= seen.distance_to(quality) }
    }

    if @holds(other) and other.distance_to(quality) < nearest.distance_to(quality) {
      nearest = other
    }
  }

  nearest
}

pub fn Crow.is_supported_by(self, quality: Quality, other: Quality) -> Bool {
  other.is_next_to(quality) and @holds(other)
}

// She'll swallow a claim if its credit covers the stretch from her footing.
pub data Weighing {
  footing: Quality,
  stretch: Int,
  support: Int,
  comparison: Int,
  evidence: Int,
  suspicion: Int,
}

pub fn Weighing.credit(self) -> Int { @support + @comparison + @evidence - @suspicion }

pub fn Crow.has_heard(self, evidence: Evidence) -> Bool {
  @heard.any(earlier => earlier.evidence == evidence)
}

pub fn Crow.weigh(self, compliment: Compliment) -> Weighing {
  // The stretch is the distance from the nearest thing that she holds.
  claim @holds(result.footing) and result.stretch == result.footing.distance_to(compliment.quality)
  claim every other: Quality {
    if @holds(other) { result.stretch <= other.distance_to(compliment.quality) }
  }

  // Each part of the credit is what the guide says, for this compliment and this crow.
  claim result.support
    == Quality.all.count(other => other.is_next_to(compliment.quality) and @holds(other))
  claim result.comparison == worth_of_comparison(compliment)
  claim result.evidence == worth_of_evidence(compliment, @heard)
  claim result.suspicion == @suspicion

  quality = compliment.quality
  footing = @footing_for(quality)
  Weighing {
    footing,
    stretch: footing.distance_to(quality),
    support: Quality.all.count(other => @is_supported_by(quality, other)),
    comparison: compliment.comparison.effect_on(quality).credit,
    evidence: compliment.evidence.credit_for(quality, not @has_heard(compliment.evidence)),
    suspicion: @suspicion,
  }
}

// These two follow the guide's words, and are written apart from the tables that the code uses.
spec fn worth_of_comparison(compliment: Compliment) -> Int {
  match (compliment.comparison, compliment.quality.theme) {
    (:hen, _) => 1
    (:peacock, :looks) | (:nightingale, :voice) | (:owl, :wits) | (:eagle, :spirit) => -1
    (:phoenix, _) => -3
    else => 0
  }
}

spec fn worth_of_evidence(compliment: Compliment, heard: [Compliment]) -> Int {
  theme = compliment.quality.theme
  is_first_time = every earlier in heard { earlier.evidence != compliment.evidence }
  match compliment.evidence {
    :sight(seen) if seen == theme => 1
    :feat(venture) if venture.beliefs.last()?.theme == theme => if is_first_time { 2 } else { 1 }
    :fib(_) => if is_first_time { 2 } else { 0 }
    else => -1
  }
}

pub type Feathers = fluffed | wavering | bristling

// Her feathers show whether a claim is within her reach. They don't warn of an opposite fib.
pub fn Crow.feathers_at(self, compliment: Compliment) -> Feathers {
  claim if result == :fluffed {
    @judge(compliment).is_accepted()
      or any earlier in @heard { compliment.denies_evidence_of(earlier) }
  }

  claim if result == :bristling { not @judge(compliment).is_accepted() }
  claim if @has_ruled_out(compliment.quality) { result == :bristling }

  // They waver only when one point would change her mind.
  claim (result == :wavering)
    == (not @is_too_soon_for(compliment.quality)
      and not @has_ruled_out(compliment.quality)
      and 0 <= @weigh(compliment).stretch - @weigh(compliment).credit() <= 1)

  if @is_too_soon_for(compliment.quality) or @has_ruled_out(compliment.quality) {
    return :bristling
  }

  weighing = @weigh(compliment)
  match weighing.credit() - weighing.stretch {
    1.. => :fluffed
    -1..=0 => :wavering
    else => :bristling
  }
}

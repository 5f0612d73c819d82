// What the page tells the fox about a quality before he speaks.
import ./attempts { Attempt }
import ./chapters { pleasure_from }
import ./compliments { Comparison, Compliment }
import ./crow { Crow }
import ./qualities { Quality, opposite_of }

pub table Standing | label: Str {
  proved           | "seen proved"
  believed         | "believed"
  near             | "one step away"
  far              | "out of reach"
  ruled_out        | "ruled out"
}

// A belief is marked as proved only once its triumph has been told, and keeps the mark of a rigged
// one until it has been told that she found the fox out.
pub fn standing_of(
  mind: Crow,
  told: [Attempt],
  is_discovery_told: Bool,
  quality: Quality,
) -> Standing {
  spec is_hers = mind.holds(quality) or attempts.is_proved_by(told, quality, is_discovery_told)

  claim (result is :proved | :believed) == is_hers
  claim (result == :ruled_out)
    == (not is_hers and any said in mind.heard { opposite_of(said.quality) == quality })
  claim if result == :near { not is_hopeless(mind, quality) }

  if quality.rung == 0 or attempts.is_proved_by(told, quality, is_discovery_told) { return :proved }
  if mind.holds(quality) { return :believed }
  if mind.has_ruled_out(quality) { return :ruled_out }
  is_near = Quality.all.any(other => mind.is_supported_by(quality, other))
  if is_near and not mind.is_too_soon_for(quality) { :near } else { :far }
}

// The pleasure that a comparison promises, if she accepts it.
pub fn hearts_for(mind: Crow, quality: Quality, comparison: Comparison) -> Int? {
  claim (result is none) == is_hopeless(mind, quality)

  if mind.has_ruled_out(quality) { return none }
  pleasure_from(quality, comparison, not mind.holds(quality))
}

// A thread runs to the chosen quality from each neighbor that would help her to believe it.
pub fn has_thread(mind: Crow, quality: Quality, other: Quality) -> Bool {
  claim result
    == (other.is_next_to(quality) and mind.holds(other) and not is_hopeless(mind, quality))

  mind.is_supported_by(quality, other) and not mind.has_ruled_out(quality)
}

// She would call it a contradiction even if he put it modestly and told no fib.
spec fn is_hopeless(mind: Crow, quality: Quality) -> Bool {
  mind.judge(Compliment { quality, comparison: :hen, evidence: :sight(quality.theme) })
    is :contradicts(_)
}

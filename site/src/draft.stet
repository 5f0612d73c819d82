// The compliment that the fox is putting together, and what her feathers say of it so far.
import ./compliments { Comparison, Compliment, Evidence }
import ./crow { Feathers }
import ./game
import ./qualities { Quality }

pub var quality: Quality? = none
pub var comparison: Comparison? = none
pub var evidence: Evidence? = none

pub live compliment = assemble(@quality, @comparison, @evidence)

// No wording can save a quality that's ruled out, so she doesn't wait to hear the rest.
pub live feathers: Feathers? = match (@compliment, @quality) {
  (some(finished), _) => game.truth.crow.feathers_at(finished)
  (none, some(picked)) if game.truth.crow.has_ruled_out(picked) => :bristling
  else => none
}

fn assemble(what: Quality?, than: Comparison?, because: Evidence?) -> Compliment? {
  Compliment { quality: try what, comparison: try than, evidence: try because }
}

pub fn choose_quality(chosen: Quality) { @quality = chosen }
pub fn choose_comparison(chosen: Comparison) { @comparison = chosen }
pub fn choose_evidence(chosen: Evidence) { @evidence = chosen }

pub fn clear() {
  @quality = none
  @comparison = none
  @evidence = none
}

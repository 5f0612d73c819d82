// The page's state: the week so far, and the compliment that the fox is putting together.
import ./compliments { Comparison, Compliment, Evidence }
import ./qualities { Quality }
import ./week { Move, Week }

pub var story = Week()

pub var quality: Quality? = none
pub var comparison: Comparison? = none
pub var evidence: Evidence? = none

pub live draft = compose(@quality, @comparison, @evidence)
pub live feathers = @draft.map(compliment => @story.crow.feathers_at(compliment))

fn compose(what: Quality?, than: Comparison?, because: Evidence?) -> Compliment? {
  Compliment { quality: try what, comparison: try than, evidence: try because }
}

pub fn choose_quality(chosen: Quality) { @quality = chosen }
pub fn choose_comparison(chosen: Comparison) { @comparison = chosen }
pub fn choose_evidence(chosen: Evidence) { @evidence = chosen }

pub fn say_it() {
  if @draft is some(compliment) { play(:flatter(compliment)) }
}

fn play(move: Move) {
  _ = @story.play(move)
  clear_draft()
}

fn clear_draft() {
  @quality = none
  @comparison = none
  @evidence = none
}

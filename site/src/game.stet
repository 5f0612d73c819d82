// The page's state: the week so far, and the compliment that the fox is putting together.
import ./compliments { Comparison, Compliment, Evidence }
import ./crow { Feathers }
import ./qualities { Quality }
import ./saving
import ./ventures { Venture }
import ./week { Day, Move }

// If another tab moves the story on, what was half done here no longer applies.
live save = saving.saved_game(on.outside_change: forget_the_moment())

pub live moves = @save.notebook.moves
pub live story = week.replay(@moves)
pub live morals = @save.notebook.morals
pub live remains_of_damaged_save = @save.remains

// This is which of the afternoon's ventures is on show. If she finds the fox out, that comes last.
var act: Size = 0

pub live attempt = if @story.phase == :afternoon { @story.today.attempts.get(@act) } else { none }

pub live is_finding_out =
  @story.phase == :afternoon and @story.today.is_found_out and @attempt is none

live acts = @story.today.attempts.size + (if @story.today.is_found_out { 1 } else { 0 })
pub live has_more_to_tell = @story.phase == :afternoon and @act + 1 < @acts

// The page shows only as much of the story as the reader has been told.
pub live today = if @has_more_to_tell { @story.today_as_far_as(@act + 1) } else { @story.today }
pub live chapters = @story.past + [@today]
pub live attempts = @chapters.flat_map(chapter => chapter.attempts)
pub live is_found_out = week.is_found_out(@chapters)
pub live tally = week.tally(@chapters)

// Whether a day has been told to its end.
pub fn is_finished(day: Day) -> Bool {
  Int(day) < @story.past.size
    or (day == @today.day and @story.phase is :afternoon | :over and not @has_more_to_tell)
}

pub var quality: Quality? = none
pub var comparison: Comparison? = none
pub var evidence: Evidence? = none

pub live draft = assemble(@quality, @comparison, @evidence)

// No wording can save a quality that's ruled out, so she doesn't wait to hear the rest.
pub live feathers: Feathers? = match (@draft, @quality) {
  (some(compliment), _) => @story.crow.feathers_at(compliment)
  (none, some(picked)) if @story.crow.has_ruled_out(picked) => :bristling
  else => none
}

fn assemble(what: Quality?, than: Comparison?, because: Evidence?) -> Compliment? {
  Compliment { quality: try what, comparison: try than, evidence: try because }
}

pub fn choose_quality(chosen: Quality) { @quality = chosen }
pub fn choose_comparison(chosen: Comparison) { @comparison = chosen }
pub fn choose_evidence(chosen: Evidence) { @evidence = chosen }

pub fn say_it() {
  if @draft is some(compliment) { play(:flatter(compliment)) }
}

pub fn own_up(regretted: Quality) { play(:own_up(regretted)) }
pub fn end_morning() { play(:end_morning) }
pub fn let_her_go() { play(:let_her_go) }
pub fn meddle(target: Venture) { play(:meddle(target)) }

pub fn go_on() {
  if @has_more_to_tell { @act += 1 } else { play(:sleep) }
}

pub fn start_over() {
  @save.change((notebook, seen) => notebook.start_over(seen))
  forget_the_moment()
}

fn play(move: Move) {
  @save.change((notebook, seen) => notebook.record(move, seen))
  forget_the_moment()
}

fn forget_the_moment() {
  @act = 0
  @quality = none
  @comparison = none
  @evidence = none
}

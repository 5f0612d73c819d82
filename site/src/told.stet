// As much of the week as the reader has been told. It's behind `game.truth` only in the afternoon,
// which is told one act at a time.
import ./game
import ./week { Day }

// This is which of the afternoon's ventures is on show. If she finds the fox out, that comes last.
var act: Size = 0

pub fn advance() { @act += 1 }
pub fn rewind() { @act = 0 }

pub live attempt = if game.truth.phase == :afternoon {
  game.truth.today.attempts.get(@act)
} else {
  none
}

pub live is_finding_out =
  game.truth.phase == :afternoon and game.truth.today.is_found_out and @attempt is none

live acts = game.truth.today.attempts.size + (if game.truth.today.is_found_out { 1 } else { 0 })
pub live has_more_to_come = game.truth.phase == :afternoon and @act + 1 < @acts

pub live today = if @has_more_to_come {
  game.truth.today_as_far_as(@act + 1)
} else {
  game.truth.today
}

pub live chapters = game.truth.past + [@today]
pub live attempts = @chapters.flat_map(chapter => chapter.attempts)
pub live is_found_out = week.is_found_out(@chapters)
pub live tally = week.tally(@chapters)

// Whether a day has been told to its end.
pub fn is_finished(day: Day) -> Bool {
  Int(day) < game.truth.past.size
    or (day == @today.day and game.truth.phase is :afternoon | :over and not @has_more_to_come)
}

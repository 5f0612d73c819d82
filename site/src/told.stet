// As much of the week as the reader has been told. It's behind `game.truth` only in the afternoon,
// which is told one act at a time.
import ./acts { Act, act_of, as_far_as }
import ./chapters
import ./days { Day }
import ./game
import ./scoring

var act_number: Size = 0

pub fn advance() { @act_number += 1 }
pub fn rewind() { @act_number = 0 }

live is_telling = game.truth.phase == :afternoon

pub live on_show: Act = if @is_telling { act_of(game.truth.today, @act_number) } else { :nothing }
pub live has_more_to_come = @is_telling and act_of(game.truth.today, @act_number + 1) != :nothing

pub live today = if @has_more_to_come {
  as_far_as(game.truth.today, @act_number)
} else {
  game.truth.today
}

pub live chapters = game.truth.past + [@today]
pub live attempts = @chapters.flat_map(chapter => chapter.attempts)
pub live tally = scoring.tally(@chapters)

// In truth she has found him out from the start of that afternoon. This waits for the discovery.
pub live is_found_out = chapters.is_found_out(@chapters)

// Whether a day has been told to its end.
pub fn is_finished(day: Day) -> Bool {
  Int(day) < game.truth.past.size
    or (day == @today.day and game.truth.phase is :afternoon | :over and not @has_more_to_come)
}

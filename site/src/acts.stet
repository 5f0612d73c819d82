// An afternoon is told one act at a time: each venture in turn, and then her finding the fox out,
// if she does.
import ./attempts { Attempt }
import ./chapters { Chapter }

pub type Act = venture(Attempt) | discovery | nothing

// Acts are counted from 0. A quiet afternoon has none, so it shows nothing.
pub fn act_of(chapter: Chapter, number: Size) -> Act {
  if chapter.attempts.get(number) is some(attempt) { return :venture(attempt) }
  if chapter.is_found_out and number == chapter.attempts.size { :discovery } else { :nothing }
}

// Gives the chapter without the acts that come after this one. The accomplice isn't seen to be paid
// until the rigged venture is told.
pub fn as_far_as(chapter: Chapter, number: Size) -> Chapter {
  if number >= chapter.attempts.size { return chapter }
  so_far = chapter.attempts[..=number]
  is_paid = so_far.any(attempt => attempt.is_rigged())
  Chapter {
    ..chapter,
    attempts: so_far,
    spent: if is_paid { chapter.spent } else { none },
    is_found_out: false,
  }
}

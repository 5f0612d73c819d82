// The cheeses that the fox holds, and the score.
import ./attempts
import ./chapters { Chapter, is_found_out }
import ./days { Day }

pub fn is_spent(chapters: [Chapter], day: Day) -> Bool {
  chapters.any(chapter => chapter.spent == day)
}

// The days whose cheeses the fox has won and still holds, the earliest first.
pub fn larder(chapters: [Chapter]) -> List<Day> {
  claim every day: Day {
    result.has(day)
      == ((any chapter in chapters { chapter.day == day and chapter.is_cheese_won() })
        and every chapter in chapters { chapter.spent != day })
  }

  chapters
    .filter(chapter => chapter.is_cheese_won() and not is_spent(chapters, chapter.day))
    .map(chapter => chapter.day)
}

// What a run of chapters adds up to.
pub data Tally { cheeses: Int, happiness: Int, peace: Int }

pub fn tally(chapters: [Chapter]) -> Tally {
  all = chapters.flat_map(chapter => chapter.attempts)
  heartbreak = if is_found_out(chapters) { attempts.heartbreak_over(all) } else { 0 }
  Tally {
    cheeses: larder(chapters).size,
    happiness: all.sum(attempt => attempt.happiness()) + heartbreak,
    peace: all.sum(attempt => attempt.peace()),
  }
}

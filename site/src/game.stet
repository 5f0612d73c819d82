// The week as it truly stands, and the moves that change it. An afternoon is settled all at once,
// so the truth can be ahead of the reader. told.stet has what the page may show.
import ./draft
import ./moves { Move }
import ./qualities { Quality }
import ./saving
import ./told
import ./ventures { Venture }
import ./week

// If another tab moves the story on, what was half done here no longer applies.
live save = saving.saved_game(on.outside_change: forget_the_moment())

pub live moves = @save.notebook.moves
pub live truth = week.replay(@moves)
pub live morals = @save.notebook.morals
pub live remains_of_damaged_save = @save.remains

pub fn say_it() {
  if draft.compliment is some(compliment) { play(:flatter(compliment)) }
}

pub fn own_up(regretted: Quality) { play(:own_up(regretted)) }
pub fn end_morning() { play(:end_morning) }
pub fn let_her_go() { play(:let_her_go) }
pub fn meddle(target: Venture) { play(:meddle(target)) }

pub fn go_on() {
  if told.has_more_to_come { told.advance() } else { play(:sleep) }
}

pub fn start_over() {
  @save.change((notebook, seen) => notebook.start_over(seen))
  forget_the_moment()
}

fn play(move: Move) {
  @save.change((notebook, seen) => notebook.record(move, seen))
  forget_the_moment()
}

fn forget_the_moment() {
  told.rewind()
  draft.clear()
}

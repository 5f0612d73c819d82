// What the browser keeps. A week is saved as its moves, so loading it goes through the same rules.
import json { Json }
import ./endings { Ending, ending_of }
import ./week { Move }

pub data Notebook { moves: List<Move> = [], morals: List<Ending> = [] }

pub Notebook is Json

pub fn Notebook.record(edit self, move: Move) {
  claim never panics

  // Each move that's allowed is saved after the earlier ones, and no other is.
  claim @moves
    == if week.replay(old @moves).allows(move) { old @moves + [move] } else { old @moves }

  // No moral is lost or counted twice, and only a night's sleep finds one.
  claim @morals == old @morals
    or (move == :sleep and any found: Ending {
      not (old @morals).has(found) and @morals == old @morals + [found]
    })

  var story = week.replay(@moves)
  if not story.play(move) { return }
  @moves.push(move)
  if story.phase != :over { return }
  ending = ending_of(story)
  if not @morals.has(ending) { @morals.push(ending) }
}

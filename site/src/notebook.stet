// What the browser keeps. A week is saved as its moves, so loading it goes through the same rules.
import json { Json }
import ./endings { Ending, ending_of }
import ./week { Move }

pub data Notebook { moves: List<Move> = [], morals: List<Ending> = [] }

pub Notebook is Json

pub fn Notebook.record(edit self, move: Move) {
  var story = week.replay(@moves)
  if not story.play(move) { return }
  @moves.push(move)
  if story.phase != :over { return }
  ending = ending_of(story)
  if not @morals.has(ending) { @morals.push(ending) }
}

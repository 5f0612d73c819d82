// What the browser keeps. A week is saved as its moves, so loading it goes through the same rules.
import json { Json }
import ./endings { Ending, ending_of }
import ./moves { Move }
import ./week

pub data Notebook { moves: List<Move> = [], morals: List<Ending> = [] }

pub Notebook is Json

// `seen` is the week that the player was looking at, which another tab may have moved on from.
pub fn Notebook.record(edit self, move: Move, seen: [Move]) {
  claim never panics

  // A move is saved, after the earlier ones, just when it was meant for this week and is allowed.
  claim @moves
    == if old @moves == seen and week.replay(seen).allows(move) {
      seen + [move]
    } else {
      old @moves
    }

  // No moral is lost or counted twice, and only a night's sleep finds one.
  claim @morals == old @morals
    or (move == :sleep and any found: Ending {
      not (old @morals).has(found) and @morals == old @morals + [found]
    })

  if @moves != seen { return }
  var story = week.replay(@moves)
  if not story.play(move) { return }
  @moves.push(move)
  if story.phase != :over { return }
  ending = ending_of(story)
  if not @morals.has(ending) { @morals.push(ending) }
}

pub fn Notebook.start_over(edit self, seen: [Move]) {
  // It erases no week but the one that the player saw, and no moral.
  claim if old @moves == seen { @moves.is_empty() } else { @moves == old @moves }
  claim @morals == old @morals

  if @moves == seen { @moves.clear() }
}

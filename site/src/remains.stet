// What can still be read of a damaged save. The week and each moral stand or fall by themselves.
import json { Json, RawJson }
import ./endings { Ending }
import ./moves { Move }
import ./notebook { Notebook }

// A list is none if it's lost. `dropped` counts the morals that were left out of one that isn't.
pub data Remains { moves: List<Move>? = none, morals: List<Ending>? = none, dropped: Int = 0 }

// Each of these reads one half of a saved Notebook, and skips the other.
data SavedWeek is Json { moves: List<Move> = [] }
data SavedMorals is Json { morals: List<RawJson> = [] }

// Gives none if there's no save, or it isn't damaged.
pub fn remains_of(saved: Text?) -> Remains? {
  text = try saved
  if json.try_decode<Notebook>(text) is not none { return none }
  moves = json.try_decode<SavedWeek>(text)?.moves
  entries = json.try_decode<SavedMorals>(text)?.morals else return Remains { moves }
  morals = entries.filter_map(entry => json.try_decode<Ending>(entry.json()))
  Remains { moves, morals, dropped: entries.size - morals.size }
}

// Makes up for what's lost from what an open tab still has, which is none where it has nothing.
pub fn Remains.filled_from(self, own_moves: List<Move>?, own_morals: List<Ending>?) -> Remains {
  // A week that can be read is the newer, and no moral is lost or invented.
  claim result.moves == if @moves is none { own_moves } else { @moves }
  claim every moral: Ending {
    has(result.morals, moral) == (has(@morals, moral) or has(own_morals, moral))
  }

  moves = @moves else own_moves
  known = own_morals else return Remains { ..self, moves }
  found = @morals else []

  // A save never gives up a moral, so one that it has stopped showing is among the dropped.
  restored = known.filter(moral => not found.has(moral))
  Remains { moves, morals: found + restored, dropped: max(@dropped - restored.size, 0) }
}

spec fn has(morals: List<Ending>?, moral: Ending) -> Bool {
  morals is some(kept) and kept.has(moral)
}

// The game goes on from this.
pub fn Remains.notebook(self) -> Notebook {
  claim if @moves is some(moves) { result.moves == moves } else { result.moves.is_empty() }
  claim every moral: Ending { result.morals.has(moral) == has(@morals, moral) }

  Notebook { moves: @moves else [], morals: @morals else [] }
}

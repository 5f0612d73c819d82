// Asks before a step that can't be undone.
import widgets/dialog
import ./game

// An answer doesn't count if another tab has moved the story on since the question was put.
pub fn is_sure(question: Str, detail: Str, accept: Str, decline: Str) -> Bool {
  seen = game.moves
  is_accepted = await dialog.confirm(question, detail: detail, accept: accept, decline: decline)
  is_accepted and game.moves == seen
}

pub action ask_to_start_over(question: Text, detail: Text, accept: Text) {
  skip if running

  if await is_sure(question, detail: detail, accept: accept, decline: "Stay here") {
    game.start_over()
  }
}

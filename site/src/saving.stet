// Keeps the notebook in the browser's storage, where other tabs may change it or damage it. The
// rules for changing one are in notebook.stet, and for reading a damaged one in remains.stet.
import storage
import ./moves { Move }
import ./notebook { Notebook }
import ./remains { Remains, remains_of }

const key = "ladder-of-compliments"

// `on.outside_change` runs when the page catches up with something that another tab has saved.
pub helper saved_game(on.outside_change) {
  // The slot reads a save whole or not at all, and sets a damaged one aside when it's next changed.
  live slot = storage.slot(key, Notebook {}, on.outside_change: on.outside_change())

  // Until then, the game goes on from what remains of it. The slot doesn't report damage that's
  // done while the page is open, so that's watched for here.
  var last_checked = Storage.get(:local, key)
  pub var remains: Remains? = remains_of(@last_checked)
  live other_tabs = storage.watch(key, on.outside_change: check_for_damage())

  // This is the save, as far as the rest of the page is concerned.
  pub live notebook = @remains?.notebook() else @slot.value

  // Makes a change to the newest save. A tab that was frozen may be behind that, so the change is
  // also given the week that the player saw, and does nothing if that's not the one that's there.
  pub fn change(make_change: pure fn(edit Notebook, [Move])) {
    // This comes first, since both the check and the slot may catch up with a newer week.
    seen = @notebook.moves
    check_for_damage()
    if @remains is some(remains) {
      // A press that was meant for another week leaves the damage to be reported.
      if @notebook.moves != seen { return }
      @slot.set(remains.notebook())
      @remains = none
    }

    @slot.change(newest => make_change(edit newest, seen))
    @last_checked = Storage.get(:local, key)
  }

  fn check_for_damage() {
    // If storage is full, the damaged text outlasts the next move, and mustn't be salvaged twice.
    text = Storage.get(:local, key)
    if text == @last_checked { return }
    @last_checked = text

    // This tab has what remained of earlier damage, or else the last whole save, if there was one.
    (own_moves, own_morals) = match @remains {
      some(earlier) => (earlier.moves, earlier.morals)
      none => (@slot.found?.moves, @slot.found?.morals)
    }

    moves_before = @notebook.moves
    @remains = remains_of(text)?.filled_from(own_moves, own_morals)
    if @notebook.moves != moves_before { on.outside_change() }
  }
}

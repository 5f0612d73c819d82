import widgets/dialog
import widgets/tooltips
import ./afternoon { Afternoon }
import ./epilogue { Epilogue }
import ./fable { Fable }
import ./game
import ./ladder { Ladder }
import ./masthead { Masthead }
import ./morning { Morning }
import ./notebook { Notebook }
import ./plans { Plans }
import ./remains { Remains }
import ./scene { Scene }

// No button, on any screen, erases a week unless the player has just said yes to a question.
claim before Notebook.start_over(_, _) { dialog.confirm returned true }

view Page() {
  <div class="book light">
    <Masthead/>
    if game.remains_of_damaged_save is some(remains) and notice_of(remains) is some(notice) {
      <LostSave notice={notice}/>
    }
    <main
      class="spread"
      class.listening={game.truth.is_listening()}
      class.afternoon={game.truth.phase == :afternoon}
    >
      <Scene/>
      <Ladder/>
      <section class="desk">
        match game.truth.phase {
          :morning => <Morning/>
          :noon => <Plans/>
          :afternoon => <Afternoon/>
          :over => <Epilogue/>
        }
      </section>
    </main>
    <Fable/>
    <tooltips.Tooltips/>
    <dialog.ConfirmDialog/>
  </div>
}

// Nothing is lost if this tab still has all that the damage took.
fn notice_of(remains: Remains) -> Text? {
  match (remains.moves is none, remains.morals is none, remains.dropped) {
    (true, true, _) => "Your saved week and morals couldn't be read, so the fable begins again."
    (true, false, 0) => "Your saved week couldn't be read, so the fable begins again."
    (true, false, 1) =>
      "Your saved week and a saved moral couldn't be read, so the fable begins again."
    (true, false, count) =>
      "Your saved week and {count} saved morals couldn't be read, so the fable begins again."
    (false, true, _) => "Your saved morals couldn't be read."
    (false, false, 0) => none
    (false, false, 1) => "A saved moral couldn't be read."
    (false, false, count) => "{count} saved morals couldn't be read."
  }
}

view LostSave(notice: Str) {
  // After a reload the browser scrolls back to where the player was, so this waits until it has.
  task come_into_view {
    _ = await Window.next_frame()
    Window.scroll_into_view("lost-save")
  }

  <p id="lost-save" class="lost-save" role="alert">{notice}</p>
}

import widgets/dialog
import widgets/tooltips
import ./afternoon { Afternoon }
import ./epilogue { Epilogue }
import ./fable { Fable }
import ./game
import ./ladder { Ladder }
import ./masthead { Masthead }
import ./morning { Morning }
import ./notebook { Notebook }
import ./plans { Plans }
import ./scene { Scene }

// No button, on any screen, erases a week unless the player has just said yes to a question.
claim before Notebook.start_over(_, _) { dialog.confirm returned true }

view Page() {
  <div class="book light">
    <Masthead/>
    if game.is_save_lost { <LostSave/> }
    <main class="spread" class.listening={game.story.is_listening()}>
      <Scene/>
      <Ladder/>
      <section class="desk">
        match game.story.phase {
          :morning => <Morning/>
          :noon => <Plans/>
          :afternoon => <Afternoon/>
          :over => <Epilogue/>
        }
      </section>
    </main>
    <Fable/>
    <tooltips.Tooltips/>
    <dialog.ConfirmDialog/>
  </div>
}

view LostSave() {
  // After a reload the browser scrolls back to where the player was, so this waits until it has.
  task come_into_view {
    _ = await Window.next_frame()
    Window.scroll_into_view("lost-save")
  }

  <p id="lost-save" class="lost-save" role="alert">
    "Your saved week and morals couldn't be read, so the fable begins again."
  </p>
}

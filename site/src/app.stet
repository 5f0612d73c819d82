import widgets/dialog
import ./afternoon { Afternoon }
import ./game
import ./ladder { Ladder }
import ./morning { Morning }
import ./scene { Scene }

view Page() {
  <div class="book light">
    <h1>"A Ladder of Compliments"</h1>
    <main class="spread">
      <Scene/>
      <Ladder/>
      <section class="desk">
        if game.story.phase == :morning { <Morning/> } else { <Afternoon/> }
      </section>
    </main>
    <dialog.ConfirmDialog/>
  </div>
}

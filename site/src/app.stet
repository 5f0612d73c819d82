import ./scene { Scene }
import ./composer { Composer }
import ./game
import ./ladder { Ladder }

view Page() {
  <div class="book light">
    <h1>"A Ladder of Compliments"</h1>
    <main class="spread">
      <Scene/>
      <Ladder/>
      <section class="desk">
        if game.story.is_listening() { <Composer/> }
      </section>
    </main>
  </div>
}

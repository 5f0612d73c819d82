import ./bubble { Bubble }
import ./composer { Composer }
import ./game
import ./ladder { Ladder }

view Page() {
  <div class="book light">
    <h1>"A Ladder of Compliments"</h1>
    <main class="spread">
      <Bubble/>
      <Ladder/>
      <section class="desk">
        if game.story.is_listening() { <Composer/> }
      </section>
    </main>
  </div>
}

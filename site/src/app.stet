import ./ladder { Ladder }

view Page() {
  <div class="book light">
    <h1>"A Ladder of Compliments"</h1>
    <main class="spread">
      <Ladder/>
    </main>
  </div>
}

// Her plans for the afternoon, and what the fox can do about them.
import ./game
import ./onward { Onward }
import ./tales { tale_of }
import ./ventures { Venture }
import ./words

// The keyboard starts at the heading, so that one Enter too many chooses nothing.
pub view Plans() {
  <article class="passage plans">
    <header>
      <div>
        <p class="kicker">"{game.today.day.title} noon"</p>
        <h2 tabindex="-1" autofocus>"Her plans"</h2>
      </div>
      <Onward class="primary" on.press={game.let_her_go()}>"Just watch"</Onward>
    </header>
    <ol>
      for venture in game.story.crow.plans() { <Plan venture={venture}/> }
    </ol>
  </article>
}

view Plan(venture: Venture) {
  live wins_cheese = game.story.forecast(none).cheese_attempt()?.venture == venture

  <li>
    <div>
      <h3>{tale_of(venture).title}</h3>
      <p class="beliefs">
        "She believes that she is " <em>{words.listed(venture.beliefs)}</em> "."
      </p>
      <p class="outlook">
        "Headed for "
        if venture.is_triumph() {
          <b class="gain">"a triumph"</b>
        } else {
          <b class="loss">"a fiasco"</b>
        }
        if @wins_cheese { ", and would win the cheese." } else { ", and wouldn't win the cheese." }
      </p>
    </div>
  </li>
}

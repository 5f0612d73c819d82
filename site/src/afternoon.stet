// The afternoon's screen, which shows one act at a time.
import ./game
import ./onward { Onward }
import ./report { Discovery, Report, cheese_news, outcome_of }
import ./tales { tale_of }
import ./told

pub view Afternoon() {
  live day = told.today.day

  <article class="passage">
    <div aria-live="polite">
      match told.on_show {
        :venture(attempt) => {
          <p class="kicker">"{@day.title} afternoon · {outcome_of(attempt)}"</p>
          <h2>{tale_of(attempt.venture).title}</h2>
          <Report attempt={attempt}/>
        }
        :discovery => {
          <p class="kicker">"{@day.title} afternoon · found out"</p>
          <h2>{tales.discovery.title}</h2>
          <Discovery/>
        }
        :nothing => {
          <p class="kicker">"{@day.title} afternoon"</p>
          <h2>"Nothing happens"</h2>
          <p>"She has no new opinion of herself to try out, and the wood has a nap."</p>
        }
      }
    </div>
    <footer>
      <Onward class="primary" autofocus on.press={go_on()}>
        if told.has_more_to_come {
          "And then…"
        } else if @day == :sunday {
          "Read the moral"
        } else {
          "Sleep on it"
        }
      </Onward>
      if told.is_finished(@day) or told.today.is_cheese_won() or told.today.spent is not none {
        <p class="cheese-news">{cheese_news(told.today, told.is_finished(@day))}</p>
      }
    </footer>
  </article>
}

fn go_on() {
  game.go_on()
  if game.truth.is_listening() { Window.focus("ladder") }
}

// Her plans for the afternoon, and what the fox can do about them.
import icons { Icon }
import ./attempts { Attempt }
import ./crow
import ./game
import ./onward { Onward }
import ./tales { tale_of }
import ./told
import ./ventures { Venture }
import ./week { Obstacle, Week }
import ./words

// The keyboard starts at the heading, so that one Enter too many chooses nothing.
pub view Plans() {
  task come_into_view {
    await next_draw()
    Window.scroll_into_view("plans")
  }

  <article id="plans" class="passage plans">
    <header>
      <div>
        <p class="kicker">"{told.today.day.title} noon · Suspicion {game.truth.crow.suspicion}"</p>
        <h2 tabindex="-1" autofocus>"Her plans"</h2>
      </div>
      <div class="choice">
        <Onward class="primary" aria-describedby="terms-of-watching" on.press={game.let_her_go()}>
          "Just watch"
        </Onward>
        <div id="terms-of-watching">
          <p class="price">"Costs nothing."</p>
          <Warning target={none}/>
        </div>
      </div>
    </header>
    <ol>
      for venture in game.truth.crow.plans() {
        <li>
          <Plan venture={venture}/>
          <Meddling target={venture}/>
        </li>
      }
    </ol>
  </article>
}

view Plan(venture: Venture) {
  live wins_cheese = game.truth.forecast(none).cheese_attempt()?.venture == venture

  <div>
    <h3>{tale_of(venture).title}</h3>
    <p class="beliefs">"She believes that she is " <em>{words.listed(venture.beliefs)}</em> "."</p>
    <p class="outlook">
      "Headed for "
      if venture.is_triumph() {
        <b class="gain">"a triumph"</b>
      } else {
        <b class="loss">"a fiasco"</b>
      }
      if @wins_cheese { ", and would win the cheese." } else { ", and wouldn't win the cheese." }
    </p>
  </div>
}

view Meddling(target: Venture) {
  live verb = if target.is_triumph() { "Spoil" } else { "Rig" }
  live obstacle = game.truth.obstacle_to(target)

  <div class="choice">
    <Onward
      aria-label="{@verb} {tale_of(target).title}"
      aria-describedby="terms-{target.name}"
      disabled={@obstacle is not none}
      on.press={game.meddle(target)}
    >
      {@verb}
    </Onward>
    <div id="terms-{target.name}">
      <p class="price">{price_of(game.truth, target)}</p>
      if @obstacle is some(reason) {
        <p class="obstacle">{explained(reason, game.truth)}</p>
      } else {
        if cheese_if_meddled(game.truth, target) is some(news) { <p class="stake">{news}</p> }
        <Warning target={target}/>
      }
    </div>
  </div>
}

view Warning(target: Venture?) {
  if game.truth.forecast(target).is_found_out {
    <p class="warning">
      <Icon name={icons.triangle_alert}/>"She will find you out this afternoon."
    </p>
  }
}

fn price_of(story: Week, target: Venture) -> Text {
  attempt = Attempt { venture: target, is_meddled: true }
  cost: Text = match story.forecast(target).spent {
    some(day) => "Costs the {day.cheese}"
    none if attempt.is_rigged() => "Costs a cheese"
    none => "Suspicion {words.signed(crow.suspicion_from_spoiling)}"
  }

  "{cost}. Her happiness {words.signed(attempt.happiness())}, your peace {words.signed(attempt.peace())}."
}

// What becomes of today's cheese, if meddling changes that.
fn cheese_if_meddled(story: Week, target: Venture) -> Text? {
  cheese = story.today.day.cheese
  winner = story.forecast(target).cheese_attempt()
  if winner == story.forecast(none).cheese_attempt() { return none }
  match winner {
    none => "She would keep the {cheese}."
    some(attempt) if attempt.is_spoiled() => "She would cry out, and drop the {cheese}."
    some(attempt) => "{tale_of(attempt.venture).title} would win the {cheese} instead."
  }
}

fn explained(obstacle: Obstacle, story: Week) -> Text {
  match obstacle {
    :found_out => "You can't, since she has found you out."
    :suspicion => "You can't, since her suspicion is {story.crow.suspicion}."
    :no_cheese => "You can't, since you have no cheese to pay with."
  }
}

// The morning's business: how near the cheese is to falling, and what the fox can do next.
import ./composer { Composer }
import ./crow
import ./game
import ./onward { Onward }
import ./questions
import ./week { Week }

pub view Morning() {
  <Gauges/>
  if game.truth.is_listening() { <Composer/> } else { <EndOfTalk/> }
}

view Gauges() {
  live today = game.truth.today
  live left = week.compliments_a_day - @today.remarks.size
  live suspicion = game.truth.crow.suspicion

  <div class="gauges">
    <p class="pleasure">
      <span>"Pleasure {@today.pleasure()} of {@today.day.grip}"</span>
      <Pips sign="♥" filled={@today.pleasure()} total={@today.day.grip}/>
    </p>
    <p class="suspicion">
      <span>"Suspicion {@suspicion}"</span>
      <Pips sign="▲" filled={@suspicion} total={crow.most_suspicion}/>
    </p>
    if game.truth.is_listening() {
      <p class="patience">"{@left.with_noun("compliment", "compliments")} left"</p>
      <Onward class="small" on.press={stop_early()}>"Say no more today"</Onward>
    }
  </div>
}

view Pips(sign: Str, filled: Int, total: Int) {
  <span class="pips" aria-hidden="true">
    for i in 0..total { <i class.lit={i < filled}>{sign}</i> }
  </span>
}

action stop_early() {
  skip if running

  if game.truth.today.remarks.is_empty() {
    is_sure = await questions.is_sure(
      "Let the morning go by?",
      detail: "You haven't paid her a single compliment today.",
      accept: "Say nothing",
      decline: "Keep talking",
    )
    if not is_sure { return }
  }

  game.end_morning()
}

fn why_it_ended(story: Week) -> (Text, Text) {
  cheese = story.today.day.cheese
  if story.today.is_cheese_dropped() {
    ("“Oh!” says the crow", "And down comes the {cheese}. You can't flatter with your mouth full.")
  } else if story.is_bursting_to_sing() {
    (
      "She clears her throat",
      "She has no time for any more compliments. She has a public to think of.",
    )
  } else {
    ("She has heard enough", "She still has the {cheese}, but an afternoon can loosen a beak too.")
  }
}

view EndOfTalk() {
  live reason = why_it_ended(game.truth)

  <article class="passage">
    <h2>{@reason.0}</h2>
    <p>{@reason.1}</p>
    <Onward class="primary" autofocus on.press={game.end_morning()}>"See what she does"</Onward>
  </article>
}

// The title, and the score so far.
import ./cheese_picture { Cheese }
import ./days { Day }
import ./game
import ./guide { Guide }
import ./scoring
import ./told
import ./words

table Fate | described: Str {
  yours    | "yours"
  spent    | "spent on an accomplice"
  hers     | "eaten by the crow"
  at_stake | "at stake"
  to_come  | "still to come"
}

fn fate_on(day: Day) -> Fate {
  chapter = told.chapters.get(Int(day)) else return :to_come
  if scoring.is_spent(told.chapters, day) { return :spent }
  if chapter.is_cheese_won() { return :yours }
  if told.is_finished(day) { :hers } else { :at_stake }
}

pub view Masthead() {
  <header class.telling={game.truth.phase == :afternoon}>
    <h1>"A Ladder of Compliments"</h1>
    <ol class="cheeseboard" aria-label="The week's cheeses">
      for day in Day.all { <Platter day={day}/> }
    </ol>
    <dl class="tally">
      <div><dt>"Your cheeses"</dt><dd>{told.tally.cheeses}</dd></div>
      <Fortune label="Her happiness" total={told.tally.happiness}/>
      <Fortune label="Your peace" total={told.tally.peace}/>
    </dl>
    <Guide/>
  </header>
}

view Platter(day: Day) {
  live fate = fate_on(day)
  live summary = "{day.title}'s {day.cheese}: {@fate.described}"

  <li class={@fate.name} class.today={day == told.today.day} data-tip={@summary} tabindex="0">
    <svg viewBox="-30 -22 60 44" role="img" aria-label={@summary}>
      if @fate == :hers {
        <path class="crumbs" d="M -14 12 h 0.1 M -2 15 h 0.1 M 4 8 h 0.1 M 15 13 h 0.1"/>
      } else {
        <Cheese day={day}/>
      }
    </svg>
    <span aria-hidden="true">{day.title.first_bytes(3)}</span>
    if @fate == :spent { <small aria-hidden="true">"spent"</small> }
  </li>
}

view Fortune(label: Str, total: Int) {
  <div>
    <dt>{label}</dt>
    <dd class.gain={total > 0} class.loss={total < 0}>{words.signed(total)}</dd>
  </div>
}

// The end of the fable: what became of her, what became of you, and the moral.
import ./attempts
import ./endings { Ending, Song, ending_of, song_of }
import ./game
import ./guide
import ./onward { Onward }
import ./questions
import ./told

pub view Epilogue() {
  live ending = ending_of(game.truth)
  live remarks = told.chapters.flat_map(chapter => chapter.remarks)
  live has_doubted =
    @remarks.any(remark => not (remark is :praise(praise) and praise.verdict.is_accepted()))
  live rigged = attempts.count_rigged(told.attempts)
  live spoiled = told.attempts.count(attempt => attempt.is_spoiled())

  <article class="passage epilogue">
    <p class="kicker">"The end"</p>
    <h2 tabindex="-1" autofocus>{@ending.title}</h2>
    <p class="summary">
      "{of_the_song(song_of(game.truth.crow))} {of_her(told.tally.happiness, @has_doubted, told.is_found_out)} "
      if @rigged + @spoiled > 0 { "{of_meddling(@rigged, @spoiled)} " }
      "{of_the_cheese(told.tally.cheeses, @rigged)}, {of_you(told.tally.peace)}"
    </p>
    <p class="moral">{@ending.moral}</p>
    <Onward class="primary" on.press={begin_another_week()}>"Begin another week"</Onward>
    <button on.click={guide.show_morals()}>
      "Morals found: {game.morals.size} of {Ending.all.size}"
    </button>
  </article>
}

fn begin_another_week() {
  questions.ask_to_start_over(
    "Begin another week?",
    detail: "This fable will be erased. You keep your morals.",
    accept: "Begin again",
  )
}

table of_the_song(song: Song) -> Str {
  :unsung  => "The crow never did sing."
  :fiasco  => "The crow sang, and the wood has not got over it."
  :triumph => "The crow sang, and they are humming it still."
  :hired   => "The crow sang, or so everyone thinks but you and a rather stout nightingale."
  :exposed => "The crow sang, and found you out."
}

table of_her(happiness: Int, has_doubted: Bool, is_found_out: Bool) -> Str {
  1..     | _     | true  => "She has had a good week in spite of you, and says so."
  8..     | _     | _     => "She is very happy, and much the better for knowing you."
  1..=7   | _     | _     => "On the whole she is the better for knowing you."
  0       | _     | _     => "She is neither better nor worse for knowing you."
  -7..=-1 | _     | true  => "She has noticed that the talk stops when she lands, and she knows exactly why."
  -7..=-1 | _     | _     => "She has noticed that the talk stops when she lands, and she doesn't know why."
  _       | false | false => "She keeps to the inside of the oak now. She still believes every word."
  _       | _     | _     => "She keeps to the inside of the oak now. She wishes that she had doubted you more."
}

fn of_meddling(rigged: Int, spoiled: Int) -> Text {
  var tricks = List<Text>()
  if rigged > 0 {
    tricks.push(
      "spent {rigged.with_noun("cheese", "cheeses")} to rig {rigged.with_noun("fiasco", "fiascos")}"
    )
  }

  if spoiled > 0 {
    tricks.push("spoiled {spoiled.with_noun("triumph", "triumphs")}")
  }

  "You {tricks.join(", and ")}."
}

fn of_the_cheese(cheeses: Int, spent: Int) -> Text {
  verb = if spent > 0 { "kept" } else { "had" }
  match cheeses {
    0 => "You {verb} no cheese at all"
    7 => "You had all seven cheeses"
    else => "You {verb} {cheeses} of the 7 cheeses"
  }
}

table of_you(peace: Int) -> Str {
  3..     => "and the wood suits you better than it used to."
  0..=2   => "and you sleep about as well as you did."
  -5..=-1 => "and the wood is a harder place to be a fox."
  else    => "and you are looking at dens in another county."
}

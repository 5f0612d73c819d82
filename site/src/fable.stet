// The whole fable so far, which is also the fox's record of what he has told her.
import ./chapters { Chapter, Praise }
import ./game
import ./qualities { Quality }
import ./report { Discovery, Report, cheese_news, outcome_of }
import ./tales { tale_of }
import ./thoughts
import ./told
import ./words

pub view Fable() {
  <section class="fable">
    <h2>"The fable so far"</h2>
    <p class="opening">
      "A crow sat in an oak with a cheese in her beak, as she did every day. A fox, who had read "
      "about this, told her that she could sing, and she looked at him as if he were a fool. He saw "
      "that he would have to begin lower down."
    </p>
    for chapter in told.chapters key chapter.day { <Day chapter={chapter}/> }
  </section>
}

view Day(chapter: Chapter) {
  live is_finished = told.is_finished(chapter.day)
  live can_speak = chapter.day == told.today.day and game.truth.phase == :morning

  <article>
    <h3>{chapter.day.title} <small>{chapter.day.cheese}</small></h3>
    <div>
      for i, remark in chapter.remarks key i {
        match remark {
          :praise(praise) => <Exchange praise={praise}/>
          :confession(quality) => <Confession quality={quality}/>
        }
      }
      if chapter.remarks.is_empty() {
        <p class="quiet">
          if @can_speak { "You have yet to speak." } else { "You said nothing." }
        </p>
      }
      for attempt in chapter.attempts key attempt.venture {
        <div class="venture">
          <h4>{tale_of(attempt.venture).title}</h4>
          if attempt.is_meddled { <p class="meddled">{outcome_of(attempt)}</p> }
          <Report attempt={attempt}/>
        </div>
      }
      if chapter.is_found_out {
        <div class="venture">
          <h4>{tales.discovery.title}</h4>
          <p class="meddled">"found out"</p>
          <Discovery/>
        </div>
      }
      if @is_finished { <p class="quiet fate">{cheese_news(chapter, true)}</p> }
    </div>
  </article>
}

view Exchange(praise: Praise) {
  <div class="exchange">
    <p class="said">{words.spoken(praise.compliment)}</p>
    <p class="outcome">
      <b class={if praise.verdict.is_accepted() { "gain" } else { "loss" }}>
        "{thoughts.heading_for(praise.verdict)}."
      </b>
      " {thoughts.reckoning(praise)}"
    </p>
  </div>
}

view Confession(quality: Quality) {
  <div class="exchange">
    <p class="said">{words.confessed(quality)}</p>
    <p class="outcome">
      <b class="gain">"{thoughts.heading_for_confession}."</b>
      " She thinks, “{thoughts.on_confession(quality)}” {thoughts.beliefs_lost([quality])}"
    </p>
  </div>
}

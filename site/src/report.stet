// What's reported of an afternoon, both as it's told and afterward in the fable.
import ./attempts { Attempt }
import ./chapters { Chapter }
import ./crow
import ./meddled_tales { telling_of }
import ./tales
import ./told
import ./words

pub fn outcome_of(attempt: Attempt) -> Str {
  if attempt.is_rigged() { return "rigged into a triumph" }
  if attempt.is_spoiled() { return "spoiled into a fiasco" }
  if attempt.is_triumph() { "a triumph" } else { "a fiasco" }
}

// Until the day is finished, there's no telling that she keeps her cheese.
pub fn cheese_news(chapter: Chapter, is_finished: Bool) -> Text {
  var news = List<Text>()
  if is_finished or chapter.is_cheese_won() { news.push(fate_of_cheese(chapter)) }
  accomplice = chapter.attempts.filter_map(attempt => attempt.accomplice()).first()
  if accomplice is some(payee) and chapter.spent is some(day) {
    news.push("You pay the {payee.name} with the {day.cheese}.")
  }

  news.join(" ")
}

fn fate_of_cheese(chapter: Chapter) -> Text {
  cheese = chapter.day.cheese
  if chapter.is_cheese_dropped() { return "You flattered the {cheese} out of her beak." }
  attempt = chapter.cheese_attempt() else return "She eats the {cheese} herself."
  if attempt.is_spoiled() {
    "She cries out, and the {cheese} is yours."
  } else if attempt.venture is :supper | :dairy_raid {
    "She insists that you have the {cheese}."
  } else {
    "She opens her beak, and the {cheese} is yours."
  }
}

pub view Report(attempt: Attempt) {
  <p class="because">
    "Because she believes that she is " <mark>{words.listed(attempt.venture.beliefs)}</mark> "."
  </p>
  <div class="effects">
    <Effect label="Her happiness" change={attempt.happiness()} story={telling_of(attempt).for_her}/>
    <Effect label="Your peace" change={attempt.peace()} story={telling_of(attempt).for_you}/>
  </div>
}

// Nothing can be rigged after she finds him out, so this reads the same on any later day.
pub view Discovery() {
  live rigged = attempts.count_rigged(told.attempts)

  <p class="reckoning">
    "She counts {@rigged.with_noun("rigged venture", "rigged ventures")}. Nothing that you rigged is "
    "proof or evidence now, and her suspicion is {crow.most_suspicion}."
  </p>
  <div class="effects">
    <Effect
      label="Her happiness"
      change={attempts.heartbreak_over(told.attempts)}
      story={tales.discovery.for_her}
    />
    <Effect label="Your peace" change={0} story={tales.discovery.for_you}/>
  </div>
}

view Effect(label: Str, change: Int, story: Str) {
  <p>
    <b class.gain={change > 0} class.loss={change < 0}>
      if change == 0 { "{label} is unchanged" } else { "{label} {words.signed(change)}" }
    </b>
    {story}
  </p>
}

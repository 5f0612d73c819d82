// The buttons at the top of the page, and the dialogs that they open.
import icons { Icon }
import widgets/dialog
import ./attempts
import ./compliments { Fib, denial_of }
import ./crow
import ./endings { Ending }
import ./game
import ./qualities { Quality, opposite_of }
import ./questions
import ./week
import ./words

type Topic = rules | morals

var topic: Topic? = none

pub fn show_morals() { @topic = :morals }

pub view Guide() {
  <div class="buttons">
    <Tool label="How to flatter" icon={icons.circle_question_mark} on.press={@topic = :rules}/>
    <Tool label="Morals" icon={icons.book_open} on.press={show_morals()}/>
    <Tool label="Start over" icon={icons.rotate_ccw} on.press={go_back_to_monday()}/>
  </div>
  if @topic is some(open) {
    title = if open == :rules { "How to flatter a crow" } else { "The book of morals" }
    <dialog.Dialog class="guide" aria-label={title} on.close={@topic = none}>
      <h2 tabindex="-1" autofocus>{title}</h2>
      if open == :rules { <Rules/> } else { <Morals/> }
      <button class="primary" on.click={@topic = none}>"Close"</button>
    </dialog.Dialog>
  }
}

view Tool(label: Str, icon: icons.Drawing, on.press) {
  <button class="ghost icon" aria-label={label} data-tip={label} on.click={on.press()}>
    <Icon name={icon}/>
  </button>
}

fn go_back_to_monday() {
  questions.ask_to_start_over(
    "Go back to Monday?",
    detail: "She will forget this week. You keep your morals.",
    accept: "Go back",
  )
}

view Rules() {
  <dl>
    <dt>"Climb by small steps"</dt>
    <dd>
      "The stretch of a claim is its distance on the ladder from the nearest thing that she believes "
      "or has seen proved. She accepts it if your credit is at least that much. Song also needs "
      "{crow.beliefs_before_song} smaller beliefs."
    </dd>
    <dt>"Earn credit"</dt>
    <dd>
      <ul>
        <li>"Each neighbor on the ladder that she already accepts is +1."</li>
        <li>
          "The hen is +1, a bird famous for that kind of quality is −1, and the phoenix is −3."
        </li>
        <li>
          "True evidence is +1 if its sign matches the quality's, and −1 if not. One of her triumphs is +2 the first time that you cite it, if it matches."
        </li>
        <li>"A fib is +2 the first time, and 0 after that."</li>
        <li>
          "Each point of suspicion is −1. A refusal adds one, and a night's sleep or an accepted old truth takes one away."
        </li>
      </ul>
    </dd>
    <dt>"Keep your story straight"</dt>
    <dd>
      "She remembers every word. Opposite qualities or opposite fibs add two to her suspicion, and "
      "can cost her the earlier belief. Neither shakes one that a triumph has proved, or any at all "
      "once she thinks that she can sing."
    </dd>
    <dt>"Opposite qualities"</dt>
    <dd>
      "Once you have praised a quality, its opposite is ruled out for the week, whether or not she "
      "accepted what you said. The ladder marks it “ruled out”, however near or far it is, unless "
      "she still believes it or has seen it proved. Either way, if you pick it, the ladder names the "
      "opposite, no hearts are offered, no threads run to it, and her feathers bristle. You can still "
      "say it, but it's a contradiction, even between neighbors."
      <OppositeQualities/>
    </dd>
    <dt>"Opposite fibs"</dt>
    <dd>
      "These are yours to remember, and her feathers give no warning of them. Fluffed feathers mean "
      "that she will accept, unless you are denying an earlier fib."
      <OppositeFibs/>
      "A liar's word taints all that he used it for. Denying a fib shakes every belief that it was "
      "told for, even one that also had true evidence, unless a triumph has proved it or she thinks "
      "that she can sing."
    </dd>
    <OwningUpRules/>
    <dt>"Get the cheese"</dt>
    <dd>
      "Fill her hearts in one morning and she opens her beak. Some of her ventures get you the cheese too."
    </dd>
    <dt>"Live with it"</dt>
    <dd>
      "Every afternoon she acts on her new beliefs. The true ones tend to go well for her, though not always for you."
    </dd>
    <MeddlingRules/>
  </dl>
}

view OwningUpRules() {
  <dt>"Own up"</dt>
  <dd>
    "Pick a quality that she believes, and you can admit that she isn't that, with no comparison or "
    "evidence. She stops believing it, and her suspicion falls by {crow.calm_from_owning_up}, "
    "stopping at 0."
    <ul>
      <li>
        "It uses one of the morning's compliments, and you can do it once a morning, while she's "
        "still listening. It isn't a contradiction, gives no pleasure, and leaves the score and her "
        "past ventures alone."
      </li>
      <li>
        "She won't hear it of anything that she has seen proved, or of “a singer”. Nor will a singer "
        "give up any of her last {crow.beliefs_before_song} smaller beliefs."
      </li>
      <li>
        "You may praise that quality again, and she weighs it like any new claim. It brings no second "
        "venture if she has already acted on it. Its opposite stays ruled out."
      </li>
    </ul>
  </dd>
}

view MeddlingRules() {
  <dt>"Watch, or meddle"</dt>
  <dd>
    "At noon you see her plans, and choose once: just watch, or meddle in one. You can't meddle while "
    "her suspicion is {week.suspicion_that_stops_meddling} or more, or once she has found you out."
    <ul>
      <li>
        "Rig a fiasco, and it's a triumph, with happiness "
        "{words.signed(attempts.happiness_from_rigging)} and peace "
        "{words.signed(attempts.peace_from_rigging)} in place of its own. It wins no cheese. "
        "It proves its beliefs, and can be cited unless it's an encore. Your accomplice "
        "takes the latest cheese that you already hold, counting one that fell this morning, and the "
        "score and the morals count only those left."
      </li>
      <li>
        "Spoil a triumph, and it's a fiasco, with happiness "
        "{words.signed(attempts.happiness_from_spoiling)} and peace "
        "{words.signed(attempts.peace_from_spoiling)} in place of its own. She "
        "cries out, so today's cheese is yours. It proves nothing and can't be cited, and her "
        "suspicion rises by {crow.suspicion_from_spoiling}."
      </li>
    </ul>
  </dd>
  <dt>"Don't be found out"</dt>
  <dd>
    "A song is any venture that names “a singer”, encores included, and you rig one by hiding a "
    "nightingale nearby. Once you have, she finds you out at the end of the first afternoon, that one "
    "included, in which a song is a fiasco. Any choice that leads there carries a warning, and it "
    "happens only once."
    <ul>
      <li>
        "Her suspicion becomes {crow.most_suspicion}, and her happiness falls by "
        "{attempts.heartbreak_per_rigging} for each venture that you rigged this week."
      </li>
      <li>
        "Rigged ventures stop being proof or evidence. What an honest triumph proved stays proved."
      </li>
      <li>"She keeps every belief, and still sings daily."</li>
    </ul>
  </dd>
  <dt>"Earn a moral"</dt>
  <dd>
    "Two morals outrank the rest: one if she found you out, and one if she sang and every song was "
    "rigged. For the others, and for By Request in place of The Encore, only an unspoiled Ballad of "
    "the Fox counts as singing well."
  </dd>
}

view OppositeQualities() {
  <ul class="opposites">
    for quality in Quality.all {
      if opposite_of(quality) is some(opposite) and Int(quality) < Int(opposite) {
        <li>{words.listed([quality, opposite])}</li>
      }
    }
  </ul>
}

view OppositeFibs() {
  <ul class="opposites">
    for fib in Fib.all {
      if Int(fib) < Int(denial_of(fib)) {
        <li>"“{words.label_of(:fib(fib))}” and “{words.label_of(:fib(denial_of(fib)))}”"</li>
      }
    }
  </ul>
}

view Morals() {
  <p class="found">"You have found {game.morals.size} of {Ending.all.size}."</p>
  <dl>
    for ending in Ending.all {
      if game.morals.has(ending) {
        <dt>{ending.title}</dt>
        <dd class="learned">{ending.moral}</dd>
      } else {
        <dt class="unlearned">"Not found yet"</dt>
        <dd class="unlearned">{ending.hint}</dd>
      }
    }
  </dl>
}

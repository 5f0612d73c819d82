// Where the fox finishes a compliment and says it, or takes one back.
import icons { Icon }
import ./compliments { Comparison, Evidence, Fib }
import ./draft
import ./game
import ./hints
import ./owning_up { OwningUp }
import ./qualities { Quality, Theme }
import ./thoughts
import ./words

fn speak() {
  game.say_it()
  turn_to_her()
}

fn own_up(quality: Quality) {
  game.own_up(quality)
  turn_to_her()
}

// The next compliment starts at the ladder, so the keyboard goes back there. But if the window
// hasn't room for both, her verdict is the one to show.
fn turn_to_her() {
  if game.truth.is_listening() { Window.focus("ladder") }
  Window.scroll_into_view("bubble")
}

pub view Composer() {
  if draft.quality is some(quality) and game.truth.crow.holds(quality) {
    <OwningUp quality={quality} on.press={own_up(quality)}/>
  }
  <form on.submit={speak()}>
    <Comparisons/>
    <Evidences/>
    <div class="mouth" class.ready={draft.compliment is not none}>
      <div>
        <Sentence/>
        <p class="aside">
          if draft.quality is some(quality) {
            "Between ourselves: {words.aside_on(quality)}"
          } else {
            "Start with a quality on the ladder, close to something that she already believes."
          }
        </p>
        if draft.feathers is some(feathers) {
          // A screen reader has heard this from the bubble.
          <p class="tell" aria-hidden="true">{thoughts.described(feathers)}</p>
        }
      </div>
      <button class="primary" disabled={draft.compliment is none}>"Say it"</button>
    </div>
  </form>
}

view Sentence() {
  <p class="sentence">
    "“Madam, you are "
    <Slot words={draft.quality.map(quality => words.comparative_of(quality))} blank="quality"/>
    " than "
    <Slot
      words={draft.comparison.map(comparison => words.rival_in(comparison))}
      blank="comparison"
    />
    ". "
    <Slot words={draft.evidence.map(evidence => words.testimony_of(evidence))} blank="evidence"/>
    "”"
  </p>
}

view Slot(words: Text?, blank: Str) {
  if words is some(filled) { <em>{filled}</em> } else { <span class="blank">{blank}</span> }
}

view Comparisons() {
  <fieldset>
    <legend>
      <b>"2"</b>
      "A comparison"
      <small>"Grander birds please her more, and are harder to believe."</small>
    </legend>
    <div class="chips">
      for comparison in Comparison.all {
        <Chip
          group="comparison"
          label={comparison.name}
          theme={comparison.famous_for}
          is_chosen={draft.comparison == comparison}
          on.choose={draft.choose_comparison(comparison)}
        >
          if draft.quality is some(quality)
              and hints.hearts_for(game.truth.crow, quality, comparison) is some(thrill) {
            <span class="thrill" role="img" aria-label="pleasure {thrill}">"♥{thrill}"</span>
          }
        </Chip>
      }
    </div>
  </fieldset>
}

view Evidences() {
  <fieldset>
    <legend>
      <b>"3"</b>
      "Your evidence"
      <small>"A truth has to suit the quality. A fib suits any, once."</small>
    </legend>
    <div class="chips">
      <span class="kind">"True"</span>
      for theme in Theme.all { <EvidenceChip evidence={:sight(theme)} theme={theme}/> }
      for venture in game.truth.crow.feats() {
        <EvidenceChip evidence={:feat(venture)} theme={venture.summit().theme}/>
      }
    </div>
    <div class="chips fibs">
      <span class="kind">"Fibs"</span>
      for fib in Fib.all { <EvidenceChip evidence={:fib(fib)} theme={none}/> }
    </div>
  </fieldset>
}

view EvidenceChip(evidence: Evidence, theme: Theme?) {
  <Chip
    group="evidence"
    label={words.label_of(evidence)}
    theme={theme}
    is_chosen={draft.evidence == evidence}
    on.choose={draft.choose_evidence(evidence)}
  >
    if evidence is not :sight(_) and game.truth.crow.has_heard(evidence) {
      <small class="used">"used"</small>
    } else if evidence is :feat(_) {
      <small class="fresh">"new"</small>
    }
  </Chip>
}

view Chip(
  group: HtmlName,
  label: Str,
  theme: Theme?,
  is_chosen: Bool,
  on.choose,
  children: view(),
) {
  <label class="chip theme-{theme?.name else "any"}">
    <input
      type="radio"
      name={group}
      aria-label={label}
      aria-description={theme?.name}
      checked={is_chosen}
      on.change={on.choose()}
    />
    if theme is some(known) { <Icon name={words.icon_for(known)}/> }
    {label}
    children()
  </label>
}

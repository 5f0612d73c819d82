// The ladder shows what she believes, and is where the fox picks a quality to praise.
import icons { Icon }
import ./crow { Crow }
import ./draft
import ./game
import ./hints { Standing }
import ./qualities { Quality }
import ./told
import ./words

const width = 400
const height = 640

fn stretch_to(mind: Crow, quality: Quality) -> Text {
  if mind.ruled_out_by(quality) is some(opposite) {
    return "Ruled out: you called her {words.name_of(opposite)}."
  }

  footing = mind.footing_for(quality)
  if footing == quality { return "She accepts this already." }
  "It's a stretch of {footing.distance_to(quality)} from {words.name_of(footing)}."
}

fn x_of(quality: Quality) -> Int { width / 2 + (quality.across - 3) * 49 }
fn y_of(rung: Int) -> Int { 596 - qualities.height_of(rung) * 32 }

pub view Ladder() {
  <section id="ladder" class="ladder" tabindex="-1" aria-label="The ladder">
    <fieldset disabled={not game.truth.is_listening()}>
      <legend>
        if game.truth.is_listening() { <b>"1"</b> "A quality" } else { "What she believes" }
        if draft.quality is some(quality) {
          <small class="stretch">{stretch_to(game.truth.crow, quality)}</small>
        }
      </legend>
      <div class="rungs">
        <svg viewBox="0 0 {width} {height}" aria-hidden="true">
          <Woodwork/>
          if draft.quality is some(quality) { <Supports quality={quality}/> }
        </svg>
        for quality in Quality.all { <Plaque quality={quality}/> }
      </div>
    </fieldset>
    <ul class="key">
      for standing in Standing.all { <li class="is-{standing.name}">{standing.label}</li> }
    </ul>
  </section>
}

view Woodwork() {
  <path class="rail" d="M 98 634 Q 112 300 166 10 M 302 634 Q 288 300 234 10"/>
  for rung in 0..=6 {
    half = if rung < 5 { 186 } else if rung == 5 { 104 } else { 66 }
    <path class="rung" d="M {width / 2 - half} {y_of(rung) + 2} q {half} -5 {half * 2} -1"/>
  }
}

view Supports(quality: Quality) {
  for other in Quality.all {
    if hints.has_thread(game.truth.crow, quality, other) {
      <line
        class="support"
        x1={x_of(other)}
        y1={y_of(other.rung)}
        x2={x_of(quality)}
        y2={y_of(quality.rung)}
      />
    }
  }
}

view Plaque(quality: Quality) {
  live standing = hints.standing_of(game.truth.crow, told.attempts, told.is_found_out, quality)
  live smaller = game.truth.crow.smaller_beliefs()

  <label
    class="plaque is-{@standing.name} theme-{quality.theme.name}"
    class.summit={quality == :singer}
    style.left="{F64(x_of(quality)) * 100.0 / F64(width)}%"
    style.top="{F64(y_of(quality.rung)) * 100.0 / F64(height)}%"
  >
    <input
      type="radio"
      name="quality"
      aria-label={words.name_of(quality)}
      aria-description="{quality.theme.name}, {@standing.label}"
      checked={draft.quality == quality}
      on.change={draft.choose_quality(quality)}
    />
    <Icon name={words.icon_for(quality.theme)}/>
    <span>{words.name_of(quality)}</span>
    if game.truth.crow.is_too_soon_for(quality) {
      <small>"{@smaller} of {crow.beliefs_before_song} smaller beliefs"</small>
    }
  </label>
}

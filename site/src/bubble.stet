// What the fox can read in her feathers before he speaks, and in her face afterward.
import ./chapters { Praise }
import ./draft
import ./game
import ./thoughts
import ./qualities { Quality }
import ./told
import ./words

pub view Bubble() {
  <div id="bubble" class="bubble" role="status">
    if draft.feathers is some(feathers) {
      <p class="tell">{thoughts.described(feathers)}</p>
    } else if game.truth.today.remarks.last() is some(remark) {
      match remark {
        :praise(praise) => <Reaction praise={praise}/>
        :confession(quality) => <Disillusion quality={quality}/>
      }
    } else if told.today.day == :monday {
      <p class="tell">
        <b>"You are the fox."</b>
        " Please her enough and the cheese will fall. By Sunday she may even believe that she can "
        "sing, but only by small steps. And she acts on everything that she believes."
      </p>
    } else {
      <p class="thought">{thoughts.on_waking(game.truth)}</p>
    }
  </div>
}

view Reaction(praise: Praise) {
  <p class="verdict" class.accepted={praise.verdict.is_accepted()}>
    {thoughts.heading_for(praise.verdict)}
  </p>
  <p class="thought">{thoughts.thought_on(praise, told.is_found_out)}</p>
  <p class="reckoning">{thoughts.reckoning(praise)}</p>
}

view Disillusion(quality: Quality) {
  <p class="verdict accepted">{thoughts.heading_for_confession}</p>
  <p class="confessed">{words.confessed(quality)}</p>
  <p class="thought">{thoughts.on_confession(quality)}</p>
  <p class="reckoning">{thoughts.beliefs_lost([quality])}</p>
}

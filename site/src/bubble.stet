// What the fox can read in her feathers before he speaks, and in her face afterward.
import ./game
import ./thoughts
import ./week { Remark }

pub view Bubble() {
  <div id="bubble" class="bubble" role="status">
    if game.feathers is some(feathers) {
      <p class="tell">{thoughts.described(feathers)}</p>
    } else if game.story.today.remarks.last() is some(remark) {
      <Reaction remark={remark}/>
    } else if game.today.day == :monday {
      <p class="tell">
        <b>"You are the fox."</b>
        " Please her enough and the cheese will fall. By Sunday she may even believe that she can "
        "sing, but only by small steps. And she acts on everything that she believes."
      </p>
    } else {
      <p class="thought">{thoughts.on_waking(game.story)}</p>
    }
  </div>
}

view Reaction(remark: Remark) {
  <p class="verdict" class.accepted={remark.verdict.is_accepted()}>
    {thoughts.heading_for(remark.verdict)}
  </p>
  <p class="thought">{thoughts.thought_on(remark, game.is_found_out)}</p>
  <p class="reckoning">{thoughts.reckoning(remark)}</p>
}

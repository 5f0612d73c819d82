// The wood as it is at this moment in the story.
import ./bubble { Bubble }
import ./cheese_picture { Cheese }
import ./crow { Feathers }
import ./crow_picture { CrowPicture, Mood }
import ./fox_picture { FoxPicture }
import ./game
import ./week { Week }
import ./wood_picture { Clearing, Distance, Oak }

fn morning_mood(story: Week, feathers: Feathers?) -> Mood {
  if story.today.is_cheese_dropped() { return :crying_out }
  match feathers {
    :fluffed => :pleased
    :wavering => :wavering
    :bristling => :bristling
    none => match story.today.remarks.last() {
      some(remark) => if remark.verdict.is_accepted() { :pleased } else { :bristling }
      none => :calm
    }
  }
}

pub view Scene() {
  live mood = morning_mood(game.story, game.feathers)
  live today = game.today
  live is_rebuffed =
    @today.remarks.last().map(remark => not remark.verdict.is_accepted()) else false

  <section class="scene">
    <svg viewBox="0 0 960 440" role="img" aria-label="The crow is in the oak, {@mood.described}.">
      <Distance/>
      <Oak/>
      <Clearing/>
      <g transform="translate(550 414)"><FoxPicture is_abashed={@is_rebuffed}/></g>
      <g transform="translate(280 213) scale(1.1)">
        <CrowPicture mood={@mood} cheese={if @today.is_cheese_won() { none } else { @today.day }}/>
      </g>
      if @today.is_cheese_won() {
        <g transform="translate(474 400)"><g class="fallen"><Cheese day={@today.day}/></g></g>
      }
    </svg>
    if game.story.phase == :morning { <Bubble/> }
  </section>
}

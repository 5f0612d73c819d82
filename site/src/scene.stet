// The wood as it is at this moment in the story.
import ./audience { Audience, Notes }
import ./bubble { Bubble }
import ./cheese_picture { Cheese }
import ./crow_picture { CrowPicture, Mood }
import ./fox_picture { FoxPicture }
import ./game
import ./keepsakes { Keepsakes }
import ./qualities { Quality }
import ./staging { Place }
import ./wood_picture { Clearing, Distance, Oak }

const fox_x = 570.0

live is_morning = game.story.phase == :morning
live is_over = game.story.phase == :over
live place: Place = game.attempt.map(attempt => staging.place_of(attempt.venture)) else :oak

live mood: Mood = match game.attempt {
  some(attempt) => staging.mood_during(attempt.venture)
  none if @is_morning => staging.morning_mood(game.today, game.feathers)
  none if @is_over and game.tally.happiness > 0 => :pleased
  none if @is_over and game.tally.happiness < 0 => :crestfallen
  none => :calm
}

live is_fox_abashed = match game.attempt {
  some(attempt) => attempt.peace() < 0
  none => if @is_over {
    game.tally.peace < 0
  } else {
    @is_morning and staging.was_rebuffed(game.today)
  }
}

pub view Scene() {
  live camera = @place.camera()

  // When the talking stops there's something to watch, and a small screen may have scrolled past
  // it.
  task come_into_view {
    run while not game.story.is_listening()
    restart on game.attempt

    await next_draw()
    Window.scroll_into_view("scene")
  }

  <section
    id="scene"
    class="scene {game.story.phase.name}"
    class.listening={game.story.is_listening()}
    class.moonless={game.attempt?.venture == :moonrise}
  >
    <svg
      viewBox="0 0 960 440"
      role="img"
      aria-label="The crow is {@place.described}, {@mood.described}."
    >
      <g class="camera" style.translate="{@camera.0}px {@camera.1}px" style.scale="{@place.zoom}">
        <Distance/>
        <Oak/>
        <Clearing/>
        <Keepsakes attempts={game.attempts}/>
        <Onlookers/>
        <Performer/>
        <g class="flatterer" class.turned={@place.x > fox_x} style.translate="{fox_x}px 420px">
          <FoxPicture is_abashed={@is_fox_abashed}/>
        </g>
        if game.today.is_cheese_won() {
          <g transform="translate(500 410)"><g class="fallen"><Cheese day={game.today.day}/></g></g>
        }
      </g>
    </svg>
    if @is_morning { <Bubble/> }
  </section>
}

view Performer() {
  live has_cheese = not game.today.is_cheese_won() and not @is_over

  <g class="performer" style.translate="{@place.x}px {@place.y}px" style.scale="{@place.size}">
    <CrowPicture
      mood={@mood}
      beliefs={Quality.all.filter(quality => game.story.crow.beliefs.has(quality))}
      cheese={if @has_cheese and @mood != :crying_out { game.today.day } else { none }}
    />
    if game.attempt is some(attempt) and attempt.venture.is_song() {
      <Notes is_sour={not attempt.is_triumph()}/>
    }
    if @place == :pond {
      <path
        class="splash"
        d="M -120 -30 q 30 -16 56 -4 t 56 -4 t 56 4 t 50 0 q -10 44 -110 44 t -108 -40"
      />
    }
  </g>
}

view Onlookers() {
  attempt = game.attempt else return
  (x, y) = match @place {
    :stump | :oak | :sky => (392, 386)
    :bank | :pond => (846, 346)
    :field | :farm => (820, 330)
  }

  <g key={attempt.venture.name} transform="translate({x} {y}) scale(0.85)">
    <Audience is_delighted={attempt.is_triumph()}/>
  </g>
}

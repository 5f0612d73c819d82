// The wood as it is at this moment in the story.
import ./accomplices { Bush, Nightingale, Stoat }
import ./attempts
import ./audience { Audience, Notes }
import ./bubble { Bubble }
import ./cheese_picture { Cheese }
import ./crow_picture { CrowPicture, Mood }
import ./draft
import ./fox_picture { FoxPicture, Work, paw }
import ./game
import ./keepsakes { Keepsakes }
import ./qualities { Quality }
import ./staging { Place }
import ./told
import ./wood_picture { Clearing, Distance, Oak }

const fox_x = 570.0
const fox_y = 420.0

live is_morning = game.truth.phase == :morning
live is_over = game.truth.phase == :over
live is_found_out_now = told.is_finding_out or (@is_over and told.is_found_out)
live work: Work? = if told.attempt is some(attempt) { staging.work_during(attempt) } else { none }

live place: Place = match told.attempt {
  some(attempt) => staging.place_of(attempt.venture)
  none => if told.is_finding_out { :stump } else { :oak }
}

// He turns to face whatever is behind him, and makes himself smaller so as not to hide it.
live is_fox_turned = @place.x > fox_x

live mood: Mood = match told.attempt {
  some(attempt) => staging.mood_during(attempt)
  none if @is_found_out_now => :bristling
  none if @is_morning => staging.morning_mood(told.today, draft.feathers)
  none if @is_over and told.tally.happiness > 0 => :pleased
  none if @is_over and told.tally.happiness < 0 => :crestfallen
  none => :calm
}

live is_fox_abashed = match told.attempt {
  some(attempt) => attempt.peace() < 0
  none if @is_found_out_now => true
  none => if @is_over {
    told.tally.peace < 0
  } else {
    @is_morning and staging.was_rebuffed(told.today)
  }
}

live caption = "The crow is {@place.described}, {@mood.described}." + match @work {
  some(job) => " {job.described}"
  none if told.is_finding_out => " She has found your nightingale."
  none => ""
}

pub view Scene() {
  live camera = @place.camera()

  // When the talking stops there's something to watch, and a small screen may have scrolled past
  // it. At noon her plans matter more.
  task come_into_view {
    run while not game.truth.is_listening() and game.truth.phase != :noon
    restart on told.attempt, game.truth.phase

    await next_draw()
    if game.truth.phase != :afternoon { return Window.scroll_into_view("scene") }

    // A venture's title needs the room below. After a reload the browser scrolls back to where the
    // player was, so this waits until it has.
    _ = await Window.next_frame()
    Window.scroll_to("scene")
  }

  <section
    id="scene"
    class="scene {game.truth.phase.name}"
    class.listening={game.truth.is_listening()}
    class.moonless={told.attempt?.venture == :moonrise}
  >
    <svg viewBox="0 0 960 440" role="img" aria-label={@caption}>
      <g class="camera" style.translate="{@camera.0}px {@camera.1}px" style.scale="{@place.zoom}">
        <Distance/>
        <Oak/>
        <Clearing/>
        <Keepsakes attempts={told.attempts}/>
        <Hideout/>
        <Onlookers/>
        <Ropes/>
        <Performer/>
        <g class="flatterer" class.turned={@is_fox_turned} style.translate="{fox_x}px {fox_y}px">
          <FoxPicture is_abashed={@is_fox_abashed} work={@work}/>
        </g>
        if told.today.is_cheese_won() and told.today.spent != told.today.day {
          <g transform="translate(500 410)"><g class="fallen"><Cheese day={told.today.day}/></g></g>
        }
      </g>
    </svg>
    if @is_morning { <Bubble/> }
  </section>
}

view Performer() {
  live has_cheese = not told.today.is_cheese_won() and not @is_over

  <g class="performer" style.translate="{@place.x}px {@place.y}px" style.scale="{@place.size}">
    if told.attempt == attempts.Attempt { venture: :moonrise, is_meddled: true } {
      <circle class="glowworms" cy="-70" r="118"/>
    }
    <CrowPicture
      mood={@mood}
      beliefs={Quality.all.filter(quality => game.truth.crow.beliefs.has(quality))}
      cheese={if @has_cheese and @mood != :crying_out { told.today.day } else { none }}
    />
    if told.attempt is some(attempt) and attempt.venture.is_song() and not attempt.is_rigged() {
      <Notes is_sour={not attempt.is_triumph()}/>
    }
    if @place == :pond and @work is none {
      <path
        class="splash"
        d="M -120 -30 q 30 -16 56 -4 t 56 -4 t 56 4 t 50 0 q -10 44 -110 44 t -108 -40"
      />
    }
  </g>
}

view Hideout() {
  if not attempts.has_nightingale(told.attempts) { return }
  <g transform="translate(462 340)">
    if @work == :conducting {
      <g transform="translate(0 -26)"><Nightingale/></g>
      <g transform="translate(-118 -2) scale(0.5)"><Notes is_sour={false}/></g>
    }
    <Bush is_bare={told.is_found_out}/>
    if told.is_finding_out { <g transform="translate(0 -26)"><Nightingale/></g> }
    if @work == :conducting { <g transform="translate(22 -2)"><Wages/></g> }
  </g>
}

// A rope runs from the fox's paw, over a pulley to hold her up, or to her leg to bring her down.
view Ropes() {
  (x, y) = if @is_fox_turned {
    (fox_x - paw.0 * 0.72, fox_y + paw.1 * 0.72)
  } else {
    (fox_x + paw.0, fox_y + paw.1)
  }

  if @work == :tripping {
    <path
      class="rope"
      d="M {x} {y} Q {(x + @place.x) / 2.0} {max(y, @place.y)} {@place.x} {@place.y - 10.0 * @place.size}"
    />
  } else if @work == :hoisting {
    (pulley_x, pulley_y) = (@place.x - 20.0 * @place.size, @place.y - 200.0 * @place.size)
    <g class="tackle">
      <path
        class="rope"
        d="M {x} {y} L {pulley_x} {pulley_y} V {@place.y - 70.0 * @place.size} M {pulley_x} 0 V {pulley_y}"
      />
      <circle class="pulley" cx={pulley_x} cy={pulley_y} r="6"/>
      <g
        transform={
          if @is_fox_turned {
            "translate(646 376) scale(-0.8 0.8)"
          } else {
            "translate(488 384) scale(0.8)"
          }
        }
      >
        <Stoat/>
        <g transform="translate(-14 -26)"><Wages/></g>
      </g>
    </g>
  }
}

view Wages() {
  day = told.today.spent else return

  <g class="wages" transform="scale(0.45)"><Cheese day={day}/></g>
}

view Onlookers() {
  if told.attempt is none and not told.is_finding_out { return }

  (x, y) = match @place {
    :stump | :oak | :sky => (392, 386)
    :bank | :pond => (846, 346)
    :field | :farm => (820, 330)
  }

  <g key={told.attempt?.venture.name else ""} transform="translate({x} {y}) scale(0.85)">
    <Audience is_delighted={told.attempt is some(attempt) and attempt.is_triumph()}/>
  </g>
}

// The wood as it is at this moment in the story.
import ./accomplices { Bush, Nightingale, Stoat }
import ./attempts
import ./audience { Audience, Notes }
import ./bubble { Bubble }
import ./cheese_picture { Cheese }
import ./crow_picture { CrowPicture }
import ./draft
import ./fox_picture { FoxPicture, paw }
import ./game
import ./keepsakes { Keepsakes }
import ./qualities { Quality }
import ./staging { Stage }
import ./told
import ./wood_picture { Clearing, Distance, Oak }

const fox_x = 570.0
const fox_y = 420.0

// He turns to face whatever is behind him, and shrinks to this so as not to hide it.
const turned_fox_size = 0.72

live stage: Stage = match (told.on_show, game.truth.phase) {
  (:venture(attempt), _) => staging.for_venture(attempt)
  (:discovery, _) => staging.for_discovery
  (:nothing, :morning) => staging.for_morning(told.today, draft.feathers)
  (:nothing, :noon | :afternoon) => Stage {}
  (:nothing, :over) => staging.for_ending(told.tally, told.is_found_out)
}

live place = @stage.place
live work = @stage.work
live is_fox_turned = @place.x > fox_x
live fox_scale = if @is_fox_turned { (-turned_fox_size, turned_fox_size) } else { (1.0, 1.0) }

pub view Scene() {
  live camera = @place.camera()

  // When the talking stops there's something to watch, and a small screen may have scrolled past
  // it. At noon her plans matter more.
  task come_into_view {
    run while not game.truth.is_listening() and game.truth.phase != :noon
    restart on told.on_show, game.truth.phase

    await next_draw()
    if game.truth.phase != :afternoon { return Window.scroll_into_view("scene") }

    // A venture's title needs the room below. After a reload the browser scrolls back to where the
    // player was, so this waits until it has.
    _ = await Window.next_frame()
    Window.scroll_to("scene")
  }

  <section
    id="scene"
    class="scene {game.truth.phase.name}"
    class.listening={game.truth.is_listening()}
    class.moonless={@stage.light != :daylight}
  >
    <svg viewBox="0 0 960 440" role="img" aria-label={@stage.caption()}>
      <g class="camera" style.translate="{@camera.0}px {@camera.1}px" style.scale="{@place.zoom}">
        <Distance/>
        <Oak/>
        <Clearing/>
        <Keepsakes attempts={told.attempts}/>
        <Hideout/>
        <Onlookers/>
        <Ropes/>
        <Performer/>
        <Flatterer/>
        if told.today.is_cheese_won() and told.today.spent != told.today.day {
          <g transform="translate(500 410)"><g class="fallen"><Cheese day={told.today.day}/></g></g>
        }
      </g>
    </svg>
    if game.truth.phase == :morning { <Bubble/> }
  </section>
}

view Performer() {
  live has_cheese = not told.today.is_cheese_won() and game.truth.phase != :over

  <g class="performer" style.translate="{@place.x}px {@place.y}px" style.scale="{@place.size}">
    if @stage.light == :glowworms { <circle class="glowworms" cy="-70" r="118"/> }
    <CrowPicture
      mood={@stage.mood}
      beliefs={Quality.all.filter(quality => game.truth.crow.beliefs.has(quality))}
      cheese={if @has_cheese and @stage.mood != :crying_out { told.today.day } else { none }}
    />
    if @stage.voice is some(voice) { <Notes is_sour={voice == :sour}/> }
    if @place == :pond and @work is none {
      <path
        class="splash"
        d="M -120 -30 q 30 -16 56 -4 t 56 -4 t 56 4 t 50 0 q -10 44 -110 44 t -108 -40"
      />
    }
  </g>
}

view Flatterer() {
  <g
    class="flatterer"
    style.translate="{fox_x}px {fox_y}px"
    style.scale="{@fox_scale.0} {@fox_scale.1}"
  >
    <FoxPicture is_abashed={@stage.is_fox_abashed} work={@work}/>
  </g>
}

view Hideout() {
  if not attempts.has_nightingale(told.attempts) { return }
  <g transform="translate(462 340)">
    if @work == :conducting {
      <g transform="translate(0 -26)"><Nightingale/></g>
      <g transform="translate(-118 -2) scale(0.5)"><Notes is_sour={false}/></g>
    }
    <Bush is_bare={told.is_found_out}/>
    if @stage.is_nightingale_exposed { <g transform="translate(0 -26)"><Nightingale/></g> }
    if @work == :conducting { <g transform="translate(22 -2)"><Wages/></g> }
  </g>
}

// A rope runs from the fox's paw, over a pulley to hold her up, or to her leg to bring her down.
view Ropes() {
  (x, y) = (fox_x + paw.0 * @fox_scale.0, fox_y + paw.1 * @fox_scale.1)

  if @work == :tripping {
    <path
      class="rope"
      d="M {x} {y} Q {(x + @place.x) / 2.0} {max(y, @place.y)} {@place.x} {@place.y - 10.0 * @place.size}"
    />
  } else if @work == :hoisting {
    (pulley_x, pulley_y) = (@place.x - 20.0 * @place.size, @place.y - 200.0 * @place.size)
    <g class="tackle">
      <path
        class="rope"
        d="M {x} {y} L {pulley_x} {pulley_y} V {@place.y - 70.0 * @place.size} M {pulley_x} 0 V {pulley_y}"
      />
      <circle class="pulley" cx={pulley_x} cy={pulley_y} r="6"/>
      <g
        transform={
          if @is_fox_turned {
            "translate(646 376) scale(-0.8 0.8)"
          } else {
            "translate(488 384) scale(0.8)"
          }
        }
      >
        <Stoat/>
        <g transform="translate(-14 -26)"><Wages/></g>
      </g>
    </g>
  }
}

view Wages() {
  day = told.today.spent else return

  <g class="wages" transform="scale(0.45)"><Cheese day={day}/></g>
}

view Onlookers() {
  onlookers = @stage.onlookers else return

  <g key={onlookers.act} transform="translate({@place.seats.0} {@place.seats.1}) scale(0.85)">
    <Audience is_delighted={onlookers.is_delighted}/>
  </g>
}

// The town seen from above, with everyone where they are at the time on the clock.
import icons { Icon }
import ../rules/clock
import ../rules/defaults
import ../rules/parts { Place, map_height, map_width }
import ../rules/reshaping
import ../state/document
import ../state/editing
import ../state/place_drag
import ../state/playback
import ../state/preview
import ../state/selection
import ../views/words
import ./scene { Figure }
import ./scenery { Building, Countryside }

pub view MapPanel() {
  <section class="panel map" aria-label="Map">
    <header>
      <button
        class="primary small icon"
        aria-label={if playback.is_playing { "Pause" } else { "Play the day" }}
        on.click={playback.toggle()}
      >
        if playback.is_playing { <Icon name={icons.pause}/> } else { <Icon name={icons.play}/> }
      </button>
      <time>{clock.time_text(playback.now)}</time>
      <small class="muted">{words.combination(document.town, preview.holding)}</small>
      <button
        class="ghost small end"
        aria-label="Add a place"
        on.click={editing.add_place(defaults.place(document.town))}
      >
        <Icon name={icons.plus}/>"Place"
      </button>
    </header>
    <TownMap/>
    <ReadyQuests/>
  </section>
}

view TownMap() {
  live roads = scene.roads(document.drafted, preview.days)
  live is_wet =
    document.town.conditions.any(it => it.kind == :weather and preview.holding.has(it.id))
  live darkness = scene.darkness(playback.now)

  <svg
    id="map"
    class.night={@darkness > 0.5}
    viewBox="0 0 {map_width} {map_height}"
    role="group"
    aria-label="The town"
    on.touchmove={if document.draft is not none { event.prevent_default() }}
  >
    <Countryside/>
    for index, road in @roads key index {
      <line class="road" x1={road.from.x} y1={road.from.y} x2={road.to.x} y2={road.to.y}/>
    }
    <rect class="dusk" width={map_width} height={map_height} opacity={@darkness * 0.72}/>
    for place in document.drafted.places { <Landmark place={place}/> }
    for figure in scene.figures(document.drafted, preview.days, playback.now) key figure.person.id {
      <Pawn figure={figure}/>
    }
    if @is_wet { <Rain/> }
  </svg>
}

view Landmark(place: Place) {
  live is_lit = preview.days.any(
    day => day.is_at(place.id, playback.now)
      and day.stops[playback.now].activity is not some(:sleep)
  )

  <g
    class="landmark"
    class.lit={@is_lit}
    transform="translate({place.at.x} {place.at.y})"
    role="button"
    tabindex="0"
    aria-label="{place.name} on the map"
    aria-pressed={selection.subject == :place(place.id)}
    on.click={selection.pick(:place(place.id))}
    on.pointerdown={place_drag.begin(place, event)}
    on.keydown={press_key(place, event)}
  >
    <Building kind={place.kind}/>
    <text y="19">{place.name}</text>
  </g>
}

fn press_key(place: Place, key: KeyEvent) {
  if key.ctrl or key.alt or key.meta or document.draft is not none { return }
  step = if key.shift { 1 } else { 10 }
  match key.key {
    "Enter" | " " => selection.pick(:place(place.id))
    "ArrowLeft" => nudge(place, -step, 0)
    "ArrowRight" => nudge(place, step, 0)
    "ArrowUp" => nudge(place, 0, -step)
    "ArrowDown" => nudge(place, 0, step)
    else => return selection.pick_at_delete(:place(place.id), key)
  }

  key.prevent_default()
}

fn nudge(place: Place, across: Int, down: Int) {
  document.change(town => town.move_place(place.id, reshaping.shift(place.at, across, down)))
}

view Pawn(figure: Figure) {
  <g
    class="pawn {figure.pose.name}"
    id="pawn-{figure.person.id}"
    transform="translate({figure.x} {figure.y})"
    role="img"
    aria-label="{figure.person.name}, {figure.doing}"
  >
    <circle r="7" fill="hsl({figure.person.hue} 55% 38%)"/>
    <text y="3">{words.initial(figure.person.name)}</text>
    if figure.pose == :asleep { <text class="snore" x="7" y="-6">"z"</text> }
  </g>
}

view Rain() {
  <g class="rain">
    for streak in 0..36 {
      <line x1={streak * 13} y1={-(streak * 37 % 50)} x2={streak * 13 - 60} y2={map_height}/>
    }
  </g>
}

view ReadyQuests() {
  live ready = preview.forecast.ready_at(document.town, playback.now).map(quest => quest.name)

  <p class="ready" class.muted={@ready.is_empty()}>
    if @ready.is_empty() {
      "No encounter can start now."
    } else {
      "Can start now: " <strong>{@ready.join(", ")}</strong>
    }
  </p>
}

// One day in the town, with every row on the same scale of hours.
import ../rules/clock
import ../state/playback
import ./encounters { Encounters }
import ./people { People, PeopleFilter }
import ./shops { Shops }
import ./strip { Hours }

pub view Timeline() {
  <div class="timeline" id="timeline">
    <div class="line ruler">
      <div class="name"><PeopleFilter/></div>
      <div class="sky">
        <Hours step={2}/>
        <input
          type="range"
          aria-label="Time of day"
          aria-valuetext={clock.time_text(playback.now)}
          min="0"
          max={clock.day_length - 1}
          value={playback.now}
          on.input={playback.stop_at(value)}
        />
        <span class="knob" style.left="{strip.percent(playback.now)}%" aria-hidden="true">
          {clock.time_text(playback.now)}
        </span>
      </div>
    </div>
    <People/>
    <Shops/>
    <Encounters/>
    <div class="playhead"><div style.left="{strip.percent(playback.now)}%"></div></div>
  </div>
}

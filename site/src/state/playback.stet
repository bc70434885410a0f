// The time that the map shows, which can be set or left to run.
import ../rules/clock { Minute }

const minutes_a_second = 30.0

pub var now: Minute = 17 * 60 + 12
pub var is_playing = false

task play {
  run while @is_playing

  var last_frame = await Window.next_frame(), spare = 0.0
  loop {
    frame = await Window.next_frame()

    // A hidden tab gets no frames, and shouldn't leap ahead when it's shown again.
    spare += min(frame - last_frame, 250.0) / 1000.0 * minutes_a_second
    last_frame = frame
    passed = spare.floor().to_int_clamped(0, 60)
    spare -= F64(passed)
    @now = clock.wrap(@now + passed)
  }
}

pub fn toggle() { @is_playing = not @is_playing }

pub fn stop_at(minute: Minute) { (@now, @is_playing) = (minute, false) }

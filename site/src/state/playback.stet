// The playhead. It's kept as a share of the show, so it stays put when the duration changes.
import ./analysis

// A hidden tab gets no frames, and the show shouldn't leap ahead when it comes back.
const longest_gap_ms = 250.0

var position = 0.25
pub var is_playing = false

pub live last_frame = analysis.flight.frame_count() - 1
pub live frame: Size = (@position * F64(@last_frame + 1)).floor().to_int_clamped(0, @last_frame)

pub live is_paused_in_hold =
  not @is_playing and analysis.holds.any(hold => hold.arrival <= @frame <= hold.departure)

pub fn toggle() { @is_playing = not @is_playing }

pub fn go_to(wanted: Int) {
  @is_playing = false
  @position = (F64(wanted.clamp(0, @last_frame)) + 0.5) / F64(@last_frame + 1)
}

task play {
  run while @is_playing

  var before = await Window.next_frame()
  loop {
    now = await Window.next_frame()
    seconds = min(now - before, longest_gap_ms) / 1000.0
    before = now
    @position = (@position + seconds / F64(analysis.flight.seconds)).floor_mod(1.0)
  }
}

// Play, pause and scrub, with the figures for the frame that's showing.
import icons { Icon }
import ../rules/gauge { rounded_up }
import ../rules/sphere { Place }
import ../state/analysis
import ../state/playback
import ../state/viewer

pub view Transport() {
  live seconds = analysis.flight.time_of(playback.frame)

  <section class="panel transport" aria-label="Playback">
    <div class="scrubber">
      <button
        class="icon"
        aria-label={if playback.is_playing { "Pause" } else { "Play" }}
        on.click={playback.toggle()}
      >
        <Icon name={if playback.is_playing { icons.pause } else { icons.play }}/>
      </button>
      <input
        type="range"
        aria-label="Frame"
        min="0"
        max={playback.last_frame}
        value={playback.frame}
        on.input={playback.go_to(value)}
      />
      <span id="clock">"{@seconds.to_fixed(2)} s · frame {playback.frame}"</span>
    </div>
    <Readings/>
  </section>
}

view Readings() {
  live pose = analysis.poses[playback.frame]
  live place = Place.nearest(@pose.direction)

  <dl class="readings">
    <div><dt>"Azimuth"</dt><dd>"{@place.azimuth.to_fixed(1)}°"</dd></div>
    <div><dt>"Elevation"</dt><dd>"{@place.elevation.to_fixed(1)}°"</dd></div>
    <div><dt>"Rotation"</dt><dd>"{sphere.tenths(@pose.degrees()).to_fixed(1)}°"</dd></div>
    if analysis.title.grows_or_shrinks() {
      width = 2.0 * analysis.patches[playback.frame].half_width
      <div><dt>"Width"</dt><dd>"{width.to_fixed(1)}°"</dd></div>
    }
    <div>
      <dt>"Speed from {viewer.seat.name()}"</dt>
      <dd class.too-fast={viewer.report.speed.is_over(playback.frame)}>
        "{rounded_up(viewer.report.speed.values[playback.frame])}°/s"
      </dd>
    </div>
    <div>
      <dt>"Off their gaze"</dt>
      <dd class.out-of-range={viewer.report.offset.is_over(playback.frame)}>
        "{rounded_up(viewer.report.offset.values[playback.frame])}°"
      </dd>
    </div>
  </dl>
}

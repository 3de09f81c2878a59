// The title's speed through the show, from the chosen seat and from the center of the dome.
import ../state/analysis
import ../state/playback
import ../state/viewer

pub view SpeedChart() {
  // The drawing is measured in frames across and degrees a second up, and is stretched to fit.
  live frames = analysis.flight.frame_count()
  live limit = viewer.report.speed.limit
  live highest = max(max(viewer.report.speed.peak, analysis.center_speed.peak), @limit)
  live top = (@highest * 1.1 / 10.0).ceil() * 10.0

  var is_scrubbing = false

  fn scrub(event: PointerEvent) {
    playback.go_to((event.x / max(event.width, 1.0) * F64(@frames)).floor().to_int_clamped())
  }

  <section class="panel speed-chart">
    <header>
      <h2>"Apparent speed"</h2>
      <ul>
        <li class="seat">"Seat {viewer.seat.name()}"</li>
        <li class="center">"Dome center"</li>
        <li class="limit">"Limit {@limit}°/s"</li>
        if not analysis.holds.is_empty() { <li class="hold">"Hold"</li> }
      </ul>
    </header>
    <figure>
      <div class="scale upward">
        <span>"{@top}°/s"</span><span>"{@top / 2.0}"</span><span>"0"</span>
      </div>
      <svg
        viewBox="0 {-@top} {@frames} {@top}"
        preserveAspectRatio="none"
        role="img"
        aria-label="Speed through the show"
        on.pointerdown={
          @is_scrubbing = event.button == 0
          if @is_scrubbing { scrub(event) }
        }
        on.pointermove={if @is_scrubbing { scrub(event) }}
        on.pointerup={@is_scrubbing = false}
        on.pointercancel={@is_scrubbing = false}
      >
        <g transform="scale(1 -1)">
          <rect y={@limit} width={@frames} height={@top - @limit}/>
          for hold in analysis.holds key hold.point {
            <rect
              class="hold"
              x={hold.arrival}
              width={hold.departure - hold.arrival + 1}
              height={@top}
            />
          }
          <path class="limit" d="M0 {@limit}H{@frames}"/>
          <path class="center" d={plot(analysis.center_speed.values)}/>
          <path class="seat" d={plot(viewer.report.speed.values)}/>
          <path class="playhead" d="M{playback.frame}.5 0V{@top}"/>
        </g>
      </svg>
      <div class="scale across">
        <span>"0"</span>
        <span>"{F64(analysis.flight.seconds) / 2.0}"</span>
        <span>"{analysis.flight.seconds} s"</span>
      </div>
    </figure>
  </section>
}

fn plot(speeds: [F64]) -> Text {
  "M" + List.filled_by(speeds.size, frame => "{frame}.5 {speeds[frame].to_fixed(2)}").join("L")
}

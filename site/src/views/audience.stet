// The verdict on the show, and a plan of the seats to choose one from.
import widgets/toasts
import ../rules/comfort { SeatReport }
import ../rules/flight { max_seconds }
import ../rules/show { Show }
import ../rules/theater { Seat, row_name }
import ../state/analysis
import ../state/editor
import ../state/playback
import ../state/viewer

// The plan's units in one dome radius.
const plan_scale = 230.0

pub view Audience() {
  live flagged = analysis.reports.count(it => it.is_flagged())
  live too_fast = analysis.reports.count(it => it.speed.is_exceeded)
  live out_of_range = analysis.reports.count(it => it.offset.is_exceeded)

  <section class="panel audience">
    <header>
      <h2 id="verdict" aria-live="polite" class.calm={@flagged == 0}>
        if @flagged == 0 {
          "All {analysis.reports.size} seats are fine"
        } else {
          "{@flagged} of {analysis.reports.size} seats flagged"
        }
      </h2>
      <small>"Pick a seat"</small>
    </header>
    <Plan/>
    <ul class="legend">
      <li><i class="fast"></i>"{@too_fast} too fast"</li>
      <li><i class="far"></i>"{@out_of_range} out of range"</li>
      <li><i></i>"{analysis.reports.size - @flagged} fine"</li>
    </ul>
    <button class="small" disabled={@too_fast == 0} on.click={editor.change(slow_down)}>
      "Slow it down for every seat"
    </button>
  </section>
}

fn slow_down(edit design: Show) {
  seconds = comfort.gentle_seconds(design) else return toasts.show(advice(design), kind: :warning)
  design.flight.seconds = seconds
  toasts.show("At {seconds} seconds, the title is too fast for nobody.", kind: :success)
}

// What to try when no duration will do.
fn advice(design: Show) -> Text {
  has_cue = design.flight.places.any(place => place.cue() is not none)
  opening = if has_cue { "Moving a cue may help. Or try" } else { "Try" }
  widths_differ = design.title.end_width is some(end_width) and end_width != design.title.width
  growth = if widths_differ { "a smaller change of width, " } else { "" }
  "Even {max_seconds} seconds is too fast. {opening} {growth}a shorter path, or a lower turn limit."
}

view Plan() {
  <svg viewBox="-160 -142 320 318" role="radiogroup" aria-label="Seats">
    <text y="-122">"FRONT"</text>
    for row in 0..analysis.theater.rows {
      <text x="-146" y={4.0 - analysis.theater.eye(Seat { row, column: 0 }).y * plan_scale}>
        {row_name(row)}
      </text>
    }
    for report in analysis.reports key report.seat.name() { <Chair report={report}/> }
  </svg>
}

// A flagged seat also gets a dot while the playhead is on a frame that troubles it.
view Chair(report: SeatReport) {
  live eye = analysis.theater.eye(report.seat) * plan_scale
  live size = min(12.0 / F64(analysis.theater.seats_per_row), 1.2)
  live is_chosen = report.seat == viewer.seat

  <g
    id="seat-{report.seat.row}-{report.seat.column}"
    class="seat"
    class.fast={report.speed.is_exceeded}
    class.far={report.offset.is_exceeded}
    transform="translate({@eye.x} {-@eye.y}) scale({@size})"
    role="radio"
    aria-checked={@is_chosen}
    aria-label="{report.seat.name()}: {report.verdict().label}"
    data-tip="{report.seat.name()}: {report.verdict().label}"
    tabindex={if @is_chosen { 0 } else { -1 }}
    on.keydown={walk(event)}
    on.click={viewer.sit(report.seat.row, report.seat.column)}
  >
    <rect class="target" x="-10.5" y="-11" width="21" height="22" rx="7"/>
    <rect
      class="cushion"
      x="-7"
      y="-7"
      width="14"
      height="14"
      rx={if report.speed.is_exceeded { 2 } else { 7 }}
    />
    if report.speed.is_over(playback.frame) or report.offset.is_over(playback.frame) {
      <circle r="2.6"/>
    }
  </g>
}

fn walk(press: KeyEvent) {
  Seat { row, column } = viewer.seat
  match press.key {
    "ArrowLeft" => viewer.sit(row, column - 1)
    "ArrowRight" => viewer.sit(row, column + 1)
    "ArrowUp" => viewer.sit(row - 1, column)
    "ArrowDown" => viewer.sit(row + 1, column)
    else => return
  }

  press.prevent_default()
  Window.focus("seat-{viewer.seat.row}-{viewer.seat.column}")
}

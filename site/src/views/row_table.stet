// Each row's worst figures, with a strip that shows when in the show it's troubled.
import extra/data_table { column }
import ../rules/gauge { Span, rounded_up }
import ../rules/rows { RowReport }
import ../rules/theater { row_name }
import ../state/analysis
import ../state/playback
import ../state/viewer

pub view RowTable() {
  live columns = [
    column("row", "Row"),
    column("top_speed", "Fastest"),
    column("widest_offset", "Off gaze"),
    column("flagged", "Flagged"),
    column("when", "When", has_data: false),
  ]
  live table = data_table.table(analysis.row_reports, it => row_name(it.row), @columns)

  <section class="panel rows">
    <data_table.Table table={@table} label="Each row" cards={false}>
      view cell(report, field) { <Cell report={report} field={field}/> }
    </data_table.Table>
  </section>
}

view Cell(report: RowReport, field: Str) {
  match field {
    "row" => <button
      class="small ghost"
      aria-label="Sit in row {row_name(report.row)}"
      data-tip="Sit where this row sees it fastest"
      aria-pressed={report.row == viewer.seat.row}
      on.click={viewer.sit(report.row, report.fastest_seat.column)}
    >
      {row_name(report.row)}
    </button>
    "top_speed" => <span class.too-fast={not report.too_fast.is_empty()}>
      "{rounded_up(report.top_speed)}°/s"
    </span>
    "widest_offset" => <span class.out-of-range={not report.out_of_range.is_empty()}>
      "{rounded_up(report.widest_offset)}°"
    </span>
    "flagged" => "{report.flagged} of {analysis.theater.seats_per_row}"
    else => <Strip report={report}/>
  }
}

view Strip(report: RowReport) {
  <svg
    viewBox="0 0 {analysis.flight.frame_count()} 2"
    preserveAspectRatio="none"
    role="img"
    aria-label="Too fast: {times(report.too_fast)}. Out of range: {times(report.out_of_range)}."
  >
    for span in report.too_fast key span.first {
      <rect class="too-fast" x={span.first} width={span.last + 1 - span.first} height="1"/>
    }
    for span in report.out_of_range key span.first {
      <rect
        class="out-of-range"
        x={span.first}
        y="1"
        width={span.last + 1 - span.first}
        height="1"
      />
    }
    <path d="M{playback.frame}.5 0v2"/>
  </svg>
}

fn times(spans: [Span]) -> Text {
  if spans.is_empty() { return "never" }
  spans
    .map(it => {
      (from, to) = (analysis.flight.time_of(it.first), analysis.flight.time_of(it.last + 1))
      "{from.to_fixed(1)} to {to.to_fixed(1)} s"
    })
    .join(", ")
}

// Explains the export's columns, and offers it as CSV or JSON.
import browser
import widgets/dialog
import ../rules/records
import ../state/analysis

pub view ExportDialog(on.close) {
  live flagged = analysis.reports.count(it => it.is_flagged())

  <dialog.Dialog aria-label="Export the frames" on.close={on.close()}>
    <div class="stack">
      <h2>"Export {analysis.flight.frame_count()} frames"</h2>
      <p>
        "There's one record for each frame: {analysis.flight.seconds} seconds at {analysis.flight.frame_rate} a second."
      </p>
      if @flagged > 0 {
        <p class="alert warning">"This path still flags {@flagged.with_noun("seat", "seats")}."</p>
      }
      <Columns/>
      <footer class="row">
        <button class="ghost" on.click={on.close()}>"Close"</button>
        <button
          on.click={Files.download(
            File([records.to_json(analysis.flight, analysis.title)], "title-frames.json")
          )}
        >
          "Download JSON"
        </button>
        <button
          class="primary"
          autofocus
          on.click={Files.download(
            File([records.to_csv(analysis.flight, analysis.title)], "title-frames.csv")
          )}
        >
          "Download CSV"
        </button>
      </footer>
    </div>
  </dialog.Dialog>
}

view Columns() {
  <dl class="glossary">
    <dt><code>"frame, seconds"</code></dt>
    <dd>"Both count from 0."</dd>
    <dt><code>"azimuth"</code></dt>
    <dd>
      "Degrees from the front, positive to the audience's right. It jumps at the zenith and at the back, so interpolate x, y and z."
    </dd>
    <dt><code>"elevation"</code></dt>
    <dd>"Degrees above the dome's rim, however that's tilted."</dd>
    <dt><code>"rotation"</code></dt>
    <dd>
      "Degrees clockwise, from a title that was upright in the middle of the projection frame and slid straight out to its place. It never wraps. Going round the dome changes it even when the title doesn't roll, so it can change faster than the turn limit."
    </dd>
    <dt><code>"x, y, z"</code></dt>
    <dd>
      "The direction from the dome's center: x to the right, y to the front, z to the zenith."
    </dd>
    <dt><code>"up_x, up_y, up_z"</code></dt>
    <dd>"The way that the top of the title points."</dd>
    if analysis.title.grows_or_shrinks() {
      <dt><code>"width"</code></dt>
      <dd>
        "The title's width in degrees, as seen from the dome's center. It changes by the same amount in every frame, and the title keeps its proportions."
      </dd>
    }
  </dl>
}

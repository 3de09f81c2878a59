// The bar above the pictures, which has the tools and the selected point.
import icons { Icon }
import ../drawing/gesture { Tool }
import ../rules/flight { max_places }
import ../state/analysis
import ../state/drag
import ../state/editor
import ../state/points
import ./point_fields { PointFields }

pub view PathBar() {
  <div class="path-bar">
    <div class="segmented" role="group" aria-label="Tool">
      for tool in Tool.all {
        <button aria-pressed={tool == drag.tool} on.click={drag.choose_tool(tool)}>
          {tool.label}
        </button>
      }
    </div>
    <PointFields
      key={points.selected}
      index={points.selected}
      place={editor.places[points.selected]}
    />
    <div class="row">
      <button
        class="icon"
        aria-label="Add a point"
        data-tip="Add a point"
        disabled={editor.places.size == max_places}
        on.click={points.add()}
      >
        <Icon name={icons.plus}/>
      </button>
      <button
        class="icon"
        aria-label="Remove this point"
        data-tip="Remove this point"
        disabled={editor.places.size == 2}
        on.click={points.remove()}
      >
        <Icon name={icons.minus}/>
      </button>
    </div>
    <div class="notes muted"><p>{drag.tool.hint}</p><StopTimes/></div>
  </div>
}

// This always takes one line, so that choosing a point doesn't shift the pictures. They're pinned
// only during a press, and would otherwise jump at its release, or when a key chooses the point.
view StopTimes() {
  fn moment(frame: Size) -> Text {
    "{analysis.flight.time_of(frame).to_fixed(1)} s, frame {frame}"
  }

  <p id="stop-times">
    if analysis.holds.first_where(it => it.point == points.selected) is some(hold) {
      "Arrives at {moment(hold.arrival)}. Leaves at {moment(hold.departure)}."
    } else {
      "A hold, in seconds to a tenth, makes this point a stop."
    }
  </p>
}

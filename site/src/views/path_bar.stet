// The path's points: their handles on the dome, and the bar that edits them.
import icons { Icon }
import vectors { vec2 }
import ../drawing/gesture { Tool }
import ../drawing/lens { Lens }
import ../drawing/shapes
import ../rules/flight { max_places }
import ../rules/sphere { Azimuth, Elevation, Place }
import ../rules/timetable { Tenths }
import ../state/analysis
import ../state/drag
import ../state/editor
import ../state/playback
import ../state/points
import ../state/refusals { Field, explain_entry }

const nudge_distance = 4.8

pub view Handles(lens: Lens) {
  // Any handle that's there is only outlined, or it would show through the title's letters.
  live held_at = if playback.is_paused_in_hold {
    some(analysis.poses[playback.frame].direction)
  } else {
    none
  }

  for i, place in editor.places key i {
    <g
      id={handle_id(lens, i)}
      class="handle"
      class.faded={playback.is_playing}
      class.hollow={place.direction() == @held_at}
      class.selected={i == points.selected}
      transform="translate({shapes.coordinates(lens.project(place.direction()))})"
      role="button"
      tabindex="0"
      aria-label="Point {i + 1}"
      aria-description={if place.is_stop() { "A stop" } else { none }}
      on.focus={points.select(i)}
      on.keydown={nudge(lens, i, event)}
      on.keydown.enter.prevent={go_to_fields()}
      on.keydown.space.prevent={go_to_fields()}
      on.keyup={editor.finish_step()}
    >
      if place.is_stop() {
        <rect x="-9" y="-9" width="18" height="18" rx="2"/>
      } else {
        <circle r="9"/>
      }
      <text y="3.8">"{i + 1}"</text>
    </g>
  }
}

pub fn handle_id(through: Lens, index: Size) -> HtmlName {
  if through is :fisheye { "fisheye-point-{index}" } else { "seat-point-{index}" }
}

// Tabbing to the fields would pass over other handles, and each would select its own point.
fn go_to_fields() { Window.focus("azimuth") }

// An arrow key moves a point that way in the picture, whichever picture it is.
fn nudge(through: Lens, index: Size, press: KeyEvent) {
  step = match press.key {
    "ArrowLeft" => vec2(-1.0, 0.0)
    "ArrowRight" => vec2(1.0, 0.0)
    "ArrowUp" => vec2(0.0, -1.0)
    "ArrowDown" => vec2(0.0, 1.0)
    else => return
  }

  press.prevent_default()
  spot = through.project(editor.places[index].direction()) + step * nudge_distance
  points.nudge(index, through.point_at(spot))
}

pub view PathBar() {
  <div class="path-bar">
    <div class="segmented" role="group" aria-label="Tool">
      for tool in Tool.all {
        <button aria-pressed={tool == drag.tool} on.click={drag.choose_tool(tool)}>
          {tool.label}
        </button>
      }
    </div>
    <SelectedPoint
      key={points.selected}
      index={points.selected}
      place={editor.places[points.selected]}
    />
    <div class="row">
      <button
        class="icon"
        aria-label="Add a point"
        data-tip="Add a point"
        disabled={editor.places.size == max_places}
        on.click={points.add()}
      >
        <Icon name={icons.plus}/>
      </button>
      <button
        class="icon"
        aria-label="Remove this point"
        data-tip="Remove this point"
        disabled={editor.places.size == 2}
        on.click={points.remove()}
      >
        <Icon name={icons.minus}/>
      </button>
    </div>
    <div class="notes muted"><p>{drag.tool.hint}</p><StopTimes/></div>
  </div>
}

// This always takes one line, so that choosing a point doesn't move the pictures under the pointer.
view StopTimes() {
  fn moment(frame: Size) -> Text {
    "{(F64(frame) / F64(analysis.flight.frame_rate)).to_fixed(1)} s, frame {frame}"
  }

  <p id="stop-times">
    if analysis.holds.first_where(it => it.point == points.selected) is some(hold) {
      "Arrives at {moment(hold.arrival)}. Leaves at {moment(hold.departure)}."
    } else {
      "A hold, in seconds to a tenth, makes this point a stop."
    }
  </p>
}

view SelectedPoint(index: Size, place: Place) {
  // These are optional so that a blank entry is heard, and can be refused.
  live azimuth: Azimuth? = place.azimuth
  live elevation: Elevation? = place.elevation
  live hold: Tenths? = place.stop?.hold else 0.0
  live cue: Tenths? = place.cue()
  live is_end = index == 0 or index == editor.places.size - 1

  <div class="selected-point" on.change={editor.finish_step()}>
    <strong>"Point {index + 1} of {editor.places.size}"</strong>
    <label>
      {Field.azimuth.label}
      <input
        id="azimuth"
        value={@azimuth}
        on.change={points.set_azimuth(value else return explain_entry(:azimuth))}
      />
    </label>
    <label>
      {Field.elevation.label}
      <input
        inputmode="decimal"
        value={@elevation}
        on.change={points.set_elevation(value else return explain_entry(:elevation))}
      />
    </label>
    <label>
      {Field.hold.label}
      <input
        inputmode="decimal"
        value={@hold}
        on.change={points.set_hold(value else return explain_entry(:hold))}
      />
    </label>
    // Tab would skip a disabled field, though the hold that it leaves is about to allow a cue.
    // When it is disabled, a click on it gives the label the focus, which keeps the shortcuts off.
    <label class="cue" tabindex={if @is_end { -1 } else { none }}>
      {Field.cue.label}
      <input
        inputmode="decimal"
        disabled={@is_end}
        readonly={not place.is_stop()}
        value={@cue}
        on.change={points.set_cue(value)}
      />
    </label>
  </div>
}

// The selected point's four fields.
import page
import ../rules/sphere { Azimuth, Elevation, Place }
import ../rules/timetable { Tenths }
import ../state/editor
import ../state/points
import ../state/refusals { Field, explain_entry }

// A key on a handle does this, since tabbing here would pass over other handles, and each would
// select its own point.
pub fn focus() { Window.focus("azimuth") }

// This is so even while Cue is read-only or disabled.
pub fn is_cue_focused() -> Bool { page.exists(".cue:focus-within") }

pub view PointFields(index: Size, place: Place) {
  // These are optional so that a blank entry is heard, and can be refused.
  live azimuth: Azimuth? = place.azimuth
  live elevation: Elevation? = place.elevation
  live hold: Tenths? = place.stop?.hold else 0.0
  live cue: Tenths? = place.cue()
  live is_end = index == 0 or index == editor.places.size - 1

  <div class="selected-point" on.change={editor.finish_step()}>
    <strong>"Point {index + 1} of {editor.places.size}"</strong>
    <label>
      {Field.azimuth.label}
      <input
        id="azimuth"
        value={@azimuth}
        on.change={points.set_azimuth(value else return explain_entry(:azimuth))}
      />
    </label>
    <label>
      {Field.elevation.label}
      <input
        inputmode="decimal"
        value={@elevation}
        on.change={points.set_elevation(value else return explain_entry(:elevation))}
      />
    </label>
    <label>
      {Field.hold.label}
      <input
        inputmode="decimal"
        value={@hold}
        on.change={points.set_hold(value else return explain_entry(:hold))}
      />
    </label>
    // Tab would skip a disabled field, though the hold that it leaves is about to allow a cue.
    // When it is disabled, a click on it gives the label the focus, which keeps the shortcuts off.
    <label class="cue" tabindex={if @is_end { -1 } else { none }}>
      {Field.cue.label}
      <input
        inputmode="decimal"
        disabled={@is_end}
        readonly={not place.is_stop()}
        value={@cue}
        on.change={points.set_cue(value)}
      />
    </label>
  </div>
}

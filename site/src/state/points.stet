// Which of the path's points is selected, and the edits that are made to a point.
import ../rules/flight { Flight }
import ../rules/reshaping
import ../rules/sphere { Azimuth, Elevation, Vector }
import ../rules/timetable { Stop, Tenths, Time }
import ./drag
import ./editor
import ./refusals

var chosen: Size = 0
pub live selected: Size = min(@chosen, editor.places.size - 1)

pub fn select(index: Size) { @chosen = index }

// This is `editor.change`, with the selected point's index in the saved path. A point that was
// being pulled out of the line goes with the drag, and leaves nothing to change.
fn change_selected(make: fn(edit Flight, Size), control: Text? = none) {
  is_saved = not drag.is_pulling_out_point
  editor.change(it => if is_saved { make(edit it.flight, @selected) }, control: control)
}

pub fn set_azimuth(azimuth: Azimuth) {
  change_selected((it, i) => it.places[i].azimuth = azimuth, control: "point {@selected}")
}

pub fn set_elevation(elevation: Elevation) {
  change_selected((it, i) => it.places[i].elevation = elevation, control: "point {@selected}")
}

// A hold of 0 is no stop, and so takes the cue with it.
pub fn set_hold(typed: Tenths) {
  change_selected((it, i) => {
    hold = Time.of(typed) else return refusals.explain_time()
    put_stop(edit it, i, if hold == 0.0 { none } else { Stop { hold, cue: it.places[i].cue() } })
  })
}

pub fn set_cue(typed: Tenths?) {
  change_selected((it, i) => {
    stop = it.places[i].stop else return
    cue = if typed is some(time) {
      some(Time.of(time) else return refusals.explain_time())
    } else {
      none
    }

    put_stop(edit it, i, Stop { ..stop, cue })
  })
}

fn put_stop(edit flight: Flight, index: Size, stop: Stop?) {
  var places = copy flight.places
  places[index].stop = stop
  if refusals.check_fit(places, flight.seconds) { flight.places = places }
}

// The new point goes after the selected one, or before it if that's the last.
pub fn add() {
  change_selected((it, i) => {
    leg = min(i, it.places.size - 2)
    it.places = reshaping.split_leg(it.places, leg) else return
    select(leg + 1)
  })
}

pub fn remove() {
  change_selected((it, i) => it.places = reshaping.without_place(it.places, i) else return)
}

// An arrow key is ignored in mid-drag, where any other edit would abandon the drag. The handle that
// has the focus may be one of the drag's own, whose index is another point's in the saved path.
pub fn nudge(index: Size, toward: Vector) {
  if drag.current is not none { return }
  editor.change(
    it => it.flight.places[index] = it.flight.places[index].moved_to(toward),
    control: "point {index}",
  )
}

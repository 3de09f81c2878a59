// What each of a point's fields takes, and all that the page says when it refuses an entry.
import notices
import widgets/toasts
import ../rules/flight { Places, Seconds }
import ../rules/timetable

const toast_time = 8s

pub table Field | label: Str  | takes: Str {
  azimuth       | "Azimuth"   | "An azimuth has to be from -180 to 180."
  elevation     | "Elevation" | "An elevation has to be from 0 to 90."
  hold          | "Hold"      | "A hold has to be in seconds, to a tenth."
  cue           | "Cue"       | "A cue has to be in seconds, to a tenth, or blank."
}

// The entry is blank, or can't be read as the field's type.
pub fn explain_entry(field: Field) { warn(field.takes) }

// The entry is a number of seconds, but isn't a `Time`.
pub fn explain_time() {
  warn("A hold or a cue has to be from 0 seconds to the length of the show.")
}

// Whether the holds and cues fit in that time. If they don't, this says why.
pub fn check_fit(places: Places, seconds: Seconds) -> Bool {
  misfit = timetable.misfit(places, seconds) else return true
  from = if misfit.from == 0 { "the start" } else { "point {misfit.from + 1}'s cue" }
  to = if misfit.to == places.size - 1 { "the end" } else { "point {misfit.to + 1}'s cue" }
  warn(
    "That would leave a move less than a second. From {from} to {to}, the holds and moves need {misfit.needed} s."
  )
  false
}

// Stet refuses an entry that doesn't read as its field's type, but seldom says what would.
task explain_notices {
  restart on notices.all

  for notice in notices.all {
    field = Field.all.first_where(it => notice.text.starts_with(it.label)) else continue
    if notice.kind != :invalid { continue }
    says_more = not notice.text.ends_with("This isn't valid.")
    warn(if says_more { "{notice.text} {field.takes}" } else { field.takes })
    notice.choose(:dismiss)
  }
}

// A slider that's pulled too far is refused at every move, and an entry both at Enter and as it's
// left. One toast is enough, for as long as it's showing.
fn warn(reason: Str) {
  if Window.find(".toast", "").any(((text, _)) => text.contains(reason)) { return }
  toasts.show(reason, kind: :warning, duration: toast_time)
}

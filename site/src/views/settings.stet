// The controls for the title, its motion, the theater and the limits of comfort.
import widgets/tabs
import ../rules/flight { Seconds }
import ../rules/pacing { Pacing }
import ../rules/show
import ../rules/theater
import ../rules/title
import ../rules/upright { Upright }
import ../state/analysis
import ../state/editor { change }
import ../state/refusals

table Section | label: Str {
  title       | "Title"
  motion      | "Motion"
  theater     | "Theater"
  comfort     | "Comfort"
}

pub view Settings() {
  var section = Section.title

  <section class="panel settings" aria-label="Settings" on.change={editor.finish_step()}>
    <tabs.Tabs
      id="settings"
      aria-label="Kinds of setting"
      items={Section.all}
      selected={@section}
      on.select={@section = value}
    >
      view label(item) { {item.label} }
    </tabs.Tabs>
    <tabs.Panel id="settings" class="fields">
      match @section {
        :title => <TitleFields/>
        :motion => <MotionFields/>
        :theater => <TheaterFields/>
        :comfort => <ComfortFields/>
      }
    </tabs.Panel>
  </section>
}

view TitleFields() {
  <label>
    "Words"
    <input
      maxlength={title.max_letters}
      value={analysis.title.words}
      on.input={change(it => it.title.words = copy value, control: "words")}
    />
  </label>
  <Slider
    label="Width"
    unit="°"
    least={title.min_width}
    most={title.max_width}
    amount={analysis.title.width}
    on.slide={change(it => it.title.width = value, control: "width")}
  />
  <label>
    <input
      type="checkbox"
      role="switch"
      checked={analysis.title.grows_or_shrinks()}
      on.change={change(
        it => it.title.end_width = if checked { it.title.width } else { none },
        control: "grow",
      )}
    />
    "Grow or shrink"
  </label>
  if analysis.title.end_width is some(end_width) {
    <Slider
      label="End width"
      unit="°"
      least={title.min_width}
      most={title.max_width}
      amount={end_width}
      on.slide={change(it => it.title.end_width = value, control: "end width")}
    />
  }
  <label>
    "Keep it upright"
    <select
      value={analysis.flight.upright}
      on.change={change(it => it.flight.upright = value, control: "upright")}
    >
      for choice in Upright.all { <option value={choice.name}>{choice.label}</option> }
    </select>
  </label>
  <Slider
    label="Turn limit"
    unit="°/s"
    least={flight.min_turn_rate}
    most={flight.max_turn_rate}
    amount={analysis.flight.turn_rate}
    on.slide={change(it => it.flight.turn_rate = value, control: "turn")}
  />
  <small>
    "The title never rolls on the dome faster than this, so it turns gradually overhead. Going round the dome isn't by itself a roll. If staying upright takes a faster roll, the title leans."
  </small>
}

view MotionFields() {
  live meters = analysis.path.length().to_radians() * analysis.theater.radius_meters()

  <Slider
    label="Duration"
    unit=" s"
    least={flight.min_seconds}
    most={flight.max_seconds}
    amount={analysis.flight.seconds}
    on.slide={set_duration(value)}
  />
  <label>
    "Pacing"
    <select
      value={analysis.flight.pacing}
      on.change={change(it => it.flight.pacing = value, control: "pacing")}
    >
      for choice in Pacing.all { <option value={choice.name}>{choice.label}</option> }
    </select>
  </label>
  <label>
    "Frame rate"
    <select
      value={analysis.flight.frame_rate}
      on.change={change(it => it.flight.frame_rate = value, control: "rate")}
    >
      for rate in [24, 30, 60] { <option value={rate}>"{rate} frames a second"</option> }
    </select>
  </label>
  <small id="distance">
    "The path is {analysis.path.length().to_fixed(0)}° long, which is {@meters.to_fixed(1)} m of dome, in {analysis.flight.frame_count()} frames."
  </small>
}

// This checks before it changes anything, so a duration that's refused leaves a drag going.
fn set_duration(seconds: Seconds) {
  if refusals.check_fit(editor.saved.flight.places, seconds) {
    change(it => it.flight.seconds = seconds, control: "duration")
  }
}

view TheaterFields() {
  <Slider
    label="Dome diameter"
    unit=" m"
    least={theater.min_diameter}
    most={theater.max_diameter}
    amount={analysis.theater.diameter}
    on.slide={change(it => it.theater.diameter = value, control: "diameter")}
  />
  <Slider
    label="Dome tilt"
    unit="°"
    least={theater.min_tilt}
    most={theater.max_tilt}
    amount={analysis.theater.tilt}
    on.slide={change(it => it.theater.tilt = value, control: "tilt")}
  />
  <Slider
    label="Seat recline"
    unit="°"
    least={theater.min_recline}
    most={theater.max_recline}
    amount={analysis.theater.recline}
    on.slide={change(it => it.theater.recline = value, control: "recline")}
  />
  <Slider
    label="Rows"
    least={theater.min_rows}
    most={theater.max_rows}
    amount={analysis.theater.rows}
    on.slide={change(it => it.theater.rows = value, control: "rows")}
  />
  <Slider
    label="Seats in a row"
    least={theater.min_seats_per_row}
    most={theater.max_seats_per_row}
    amount={analysis.theater.seats_per_row}
    on.slide={change(it => it.theater.seats_per_row = value, control: "seats")}
  />
}

view ComfortFields() {
  <Slider
    label="Speed limit"
    unit="°/s"
    least={show.min_speed_limit}
    most={show.max_speed_limit}
    amount={analysis.limits.speed}
    on.slide={change(it => it.limits.speed = value, control: "speed")}
  />
  <small>
    "A seat is flagged if the title crosses its view faster than this, even for one frame."
  </small>
  <Slider
    label="Viewing range"
    unit="°"
    least={show.min_viewing_range}
    most={show.max_viewing_range}
    amount={analysis.limits.range}
    on.slide={change(it => it.limits.range = value, control: "range")}
  />
  <small>
    "It's also flagged if any part of the title strays further than this from where they look at rest. The dashed line on the dome is that edge."
  </small>
}

view Slider(label: Str, unit: Str = "", least: Int, most: Int, amount: Int, on.slide: Int) {
  <div class="slider">
    <span>{label}</span>
    <strong>"{amount}{unit}"</strong>
    <input
      type="range"
      aria-label={label}
      min={least}
      max={most}
      value={amount}
      on.input={on.slide(value)}
    />
  </div>
}

// The controls for the title, its motion, the theater and the limits of comfort.
import widgets/tabs
import ../rules/flight { max_seconds }
import ../rules/pacing { Pacing }
import ../rules/title { max_letters }
import ../rules/upright { Upright }
import ../state/analysis
import ../state/editor { adjust }

table Section | label: Str {
  title       | "Title"
  motion      | "Motion"
  theater     | "Theater"
  comfort     | "Comfort"
}

pub view Settings() {
  var section = Section.title

  <section class="panel settings" aria-label="Settings" on.change={editor.finish_adjusting()}>
    <tabs.Tabs
      id="settings"
      aria-label="Kinds of setting"
      items={Section.all}
      selected={@section}
      on.select={@section = value}
    >
      view label(item) { {item.label} }
    </tabs.Tabs>
    <tabs.Panel id="settings" class="fields">
      match @section {
        :title => <TitleFields/>
        :motion => <MotionFields/>
        :theater => <TheaterFields/>
        :comfort => <ComfortFields/>
      }
    </tabs.Panel>
  </section>
}

view TitleFields() {
  <label>
    "Words"
    <input
      maxlength={max_letters}
      value={analysis.title.words}
      on.input={adjust("words", it => it.title.words = copy value)}
    />
  </label>
  <Slider
    label="Width"
    unit="°"
    least={10}
    most={90}
    amount={analysis.title.width}
    on.slide={adjust("width", it => it.title.width = value)}
  />
  <label>
    <input
      type="checkbox"
      role="switch"
      checked={analysis.title.grows_or_shrinks()}
      on.change={adjust(
        "grow",
        it => it.title.end_width = if checked { it.title.width } else { none },
      )}
    />
    "Grow or shrink"
  </label>
  if analysis.title.end_width is some(end_width) {
    <Slider
      label="End width"
      unit="°"
      least={10}
      most={90}
      amount={end_width}
      on.slide={adjust("end width", it => it.title.end_width = value)}
    />
  }
  <label>
    "Keep it upright"
    <select
      value={analysis.flight.upright}
      on.change={adjust("upright", it => it.flight.upright = value)}
    >
      for choice in Upright.all { <option value={choice.name}>{choice.label}</option> }
    </select>
  </label>
  <Slider
    label="Turn limit"
    unit="°/s"
    least={10}
    most={90}
    amount={analysis.flight.turn_rate}
    on.slide={adjust("turn", it => it.flight.turn_rate = value)}
  />
  <small>
    "The title never rolls on the dome faster than this, so it turns gradually overhead. Going round the dome isn't by itself a roll. If staying upright takes a faster roll, the title leans."
  </small>
}

view MotionFields() {
  live meters = analysis.path.length().to_radians() * analysis.theater.radius_meters()

  <Slider
    label="Duration"
    unit=" s"
    least={2}
    most={max_seconds}
    amount={analysis.flight.seconds}
    on.slide={editor.set_duration(value)}
  />
  <label>
    "Pacing"
    <select
      value={analysis.flight.pacing}
      on.change={adjust("pacing", it => it.flight.pacing = value)}
    >
      for choice in Pacing.all { <option value={choice.name}>{choice.label}</option> }
    </select>
  </label>
  <label>
    "Frame rate"
    <select
      value={analysis.flight.frame_rate}
      on.change={adjust("rate", it => it.flight.frame_rate = value)}
    >
      for rate in [24, 30, 60] { <option value={rate}>"{rate} frames a second"</option> }
    </select>
  </label>
  <small id="distance">
    "The path is {analysis.path.length().to_fixed(0)}° long, which is {@meters.to_fixed(1)} m of dome, in {analysis.flight.frame_count()} frames."
  </small>
}

view TheaterFields() {
  <Slider
    label="Dome diameter"
    unit=" m"
    least={8}
    most={30}
    amount={analysis.theater.diameter}
    on.slide={adjust("diameter", it => it.theater.diameter = value)}
  />
  <Slider
    label="Dome tilt"
    unit="°"
    least={0}
    most={30}
    amount={analysis.theater.tilt}
    on.slide={adjust("tilt", it => it.theater.tilt = value)}
  />
  <Slider
    label="Seat recline"
    unit="°"
    least={10}
    most={50}
    amount={analysis.theater.recline}
    on.slide={adjust("recline", it => it.theater.recline = value)}
  />
  <Slider
    label="Rows"
    least={3}
    most={10}
    amount={analysis.theater.rows}
    on.slide={adjust("rows", it => it.theater.rows = value)}
  />
  <Slider
    label="Seats in a row"
    least={3}
    most={15}
    amount={analysis.theater.seats_per_row}
    on.slide={adjust("seats", it => it.theater.seats_per_row = value)}
  />
}

view ComfortFields() {
  <Slider
    label="Speed limit"
    unit="°/s"
    least={2}
    most={60}
    amount={analysis.limits.speed}
    on.slide={adjust("speed", it => it.limits.speed = value)}
  />
  <small>
    "A seat is flagged if the title crosses its view faster than this, even for one frame."
  </small>
  <Slider
    label="Viewing range"
    unit="°"
    least={20}
    most={120}
    amount={analysis.limits.range}
    on.slide={adjust("range", it => it.limits.range = value)}
  />
  <small>
    "It's also flagged if any part of the title strays further than this from where they look at rest. The dashed line on the dome is that edge."
  </small>
}

view Slider(label: Str, unit: Str = "", least: Int, most: Int, amount: Int, on.slide: Int) {
  <div class="slider">
    <span>{label}</span>
    <strong>"{amount}{unit}"</strong>
    <input
      type="range"
      aria-label={label}
      min={least}
      max={most}
      value={amount}
      on.input={on.slide(value)}
    />
  </div>
}

// The dome through a lens. The projection frame and the view from a seat are both this one view.
import browser
import vectors { vec2 }
import ../drawing/lens { Lens, Spot }
import ../drawing/scenery
import ../drawing/shapes
import ../rules/gauge { Gauge }
import ../state/analysis
import ../state/drag
import ../state/editor
import ../state/layout
import ../state/playback
import ../state/viewer
import ./handles { Handles, handle_id }

// How near a press has to be to a point or the line, in screen pixels.
const mouse_reach = 14.0
const finger_reach = 24.0

pub view Dome(lens: Lens, label: Str, children: view(), ...svg) {
  fn units_per_pixel(event: PointerEvent) -> F64 { lens.size().x / max(event.width, 1.0) }

  fn spot_of(event: PointerEvent) -> Spot { vec2(event.x, event.y) * units_per_pixel(event) }

  fn press(event: PointerEvent) {
    if event.button != 0 { return }
    layout.press(event.id)
    reach = if event.touch { finger_reach } else { mouse_reach }
    drag.begin(event.id, lens, spot_of(event), reach * units_per_pixel(event))

    // The focus selects a point, and the browser would give it to whichever handle is on top.
    if drag.current is some(it) and it.gesture.held_index() is some(index) {
      event.prevent_default()
      Window.focus(handle_id(it.gesture.lens, index))
    }
  }

  <svg
    class="dome tool-{drag.tool.name}"
    viewBox="0 0 {lens.size().x} {lens.size().y}"
    role="group"
    aria-label={label}
    on.pointerenter={
      layout.keep_what_is_scrolled_to()
      if event.touch { leave_field() }
    }
    on.pointerdown={press(event)}
    on.pointermove={drag.move_to(event.id, spot_of(event))}
    on.pointerup={drag.release(event.id)}
    on.pointercancel={drag.abandon()}
    ...
  >
    <Sky lens={lens}/>
    children()
    <Route lens={lens}/>
    <g class="title" clip-path="url(#{rim_id(lens)})" aria-hidden="true">
      <path d={shapes.outline(lens, analysis.patches[playback.frame])}/>
    </g>
    // A title that's stopped to be read goes over the handles, and lets a press through to them.
    if not playback.is_paused_in_hold { <Letters lens={lens}/> }
    <Handles lens={lens}/>
    if playback.is_paused_in_hold { <Letters lens={lens}/> }
  </svg>
}

// A mouse's press ends what's being typed, and a finger's doesn't. A finger enters a picture just
// before it presses, so leaving the field then saves the entry before the drag begins.
fn leave_field() {
  if document.active_element?.as<HTMLInputElement>() is some(field) { field.blur() }
}

// No light falls below the rim, so the title is cut off there.
fn rim_id(through: Lens) -> Literal {
  if through is :fisheye { "fisheye-rim" } else { "seat-rim" }
}

view Sky(lens: Lens) {
  live sky = scenery.sky(lens)

  <clipPath id={rim_id(lens)}><path d={@sky.dome}/></clipPath>
  <path class="sky" d={@sky.dome}/>
  <path class="grid" d={@sky.grid}/>
  <path class="stars" d={@sky.faint_stars}/>
  <path class="stars bright" d={@sky.bright_stars}/>
  <path
    class="range"
    d={scenery.range_edge(lens, viewer.eye, viewer.gaze, F64(analysis.limits.range))}
  />
}

// The path, marked wherever it troubles the chosen seat, with a dot for each second.
view Route(lens: Lens) {
  live points = analysis.poses.map(pose => pose.direction)
  live ticks = List.filled_by(analysis.flight.seconds, i => @points[i * analysis.flight.frame_rate])

  fn stretches(over: Gauge) -> Text {
    over.spans().map(span => shapes.line(lens, @points[span.first..span.last + 1])).join("")
  }

  <path class="route out-of-range" d={stretches(viewer.report.offset)}/>
  <path class="route whole" d={shapes.line(lens, analysis.path.samples.map(it => it.point))}/>
  <path class="route too-fast" d={stretches(viewer.report.speed)}/>
  <path class="route ticks" d={shapes.dots(lens, @ticks)}/>
}

view Letters(lens: Lens) {
  live patch = analysis.patches[playback.frame]

  <g class="title" clip-path="url(#{rim_id(lens)})" aria-hidden="true">
    for i, letter in analysis.letters key i {
      <text
        font-size={shapes.letter_size}
        y="36"
        transform={shapes.letter_transform(lens, @patch, letter)}
      >
        {letter.text}
      </text>
    }
  </g>
}

// The handles that mark the path's points on the dome, and what the keys do there.
import vectors { vec2 }
import ../drawing/lens { Lens }
import ../drawing/shapes
import ../state/analysis
import ../state/editor
import ../state/playback
import ../state/points
import ./point_fields

const nudge_distance = 4.8

pub view Handles(lens: Lens) {
  // Any handle that's there is only outlined, or it would show through the title's letters.
  live held_at = if playback.is_paused_in_hold {
    some(analysis.poses[playback.frame].direction)
  } else {
    none
  }

  for i, place in editor.places key i {
    <g
      id={handle_id(lens, i)}
      class="handle"
      class.faded={playback.is_playing}
      class.hollow={place.direction() == @held_at}
      class.selected={i == points.selected}
      transform="translate({shapes.coordinates(lens.project(place.direction()))})"
      role="button"
      tabindex="0"
      aria-label="Point {i + 1}"
      aria-description={if place.is_stop() { "A stop" } else { none }}
      on.focus={points.select(i)}
      on.keydown={nudge(lens, i, event)}
      on.keydown.enter.prevent={point_fields.focus()}
      on.keydown.space.prevent={point_fields.focus()}
      on.keyup={editor.finish_step()}
    >
      if place.is_stop() {
        <rect x="-9" y="-9" width="18" height="18" rx="2"/>
      } else {
        <circle r="9"/>
      }
      <text y="3.8">"{i + 1}"</text>
    </g>
  }
}

pub fn handle_id(through: Lens, index: Size) -> HtmlName {
  if through is :fisheye { "fisheye-point-{index}" } else { "seat-point-{index}" }
}

// An arrow key moves a point that way in the picture, whichever picture it is.
fn nudge(through: Lens, index: Size, press: KeyEvent) {
  step = match press.key {
    "ArrowLeft" => vec2(-1.0, 0.0)
    "ArrowRight" => vec2(1.0, 0.0)
    "ArrowUp" => vec2(0.0, -1.0)
    "ArrowDown" => vec2(0.0, 1.0)
    else => return
  }

  press.prevent_default()
  spot = through.project(editor.places[index].direction()) + step * nudge_distance
  points.nudge(index, through.point_at(spot))
}

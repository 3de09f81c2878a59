// Turns things on the dome into SVG paths and transforms, through either lens.
import ../rules/sphere { Vector }
import ../rules/title { Letter, Patch }
import ./lens { Lens, Spot }

// Each letter is set at this size, and then stretched to fit its place on the dome.
pub const letter_size = 100.0

pub fn coordinates(spot: Spot) -> Text { "{spot.x.to_fixed(1)} {spot.y.to_fixed(1)}" }

pub fn line(lens: Lens, points: [Vector]) -> Text {
  if points.size < 2 { return dots(lens, points) }
  "M" + points.map(point => coordinates(lens.project(point))).join("L")
}

// Strokes that have no length, which a round cap turns into dots.
pub fn dots(lens: Lens, points: [Vector]) -> Text {
  points.map(point => "M{coordinates(lens.project(point))}h0").join("")
}

// The title's edges, which bend as the dome and the lens bend them.
pub fn outline(lens: Lens, patch: Patch) -> Text {
  steps = 12
  across = List.filled_by(steps + 1, i => patch.half_width * (2.0 * F64(i) / F64(steps) - 1.0))
  top = across.map(x => patch.point(x, patch.half_height))
  bottom = across.map(x => patch.point(-x, -patch.half_height))
  line(lens, top + bottom) + "Z"
}

// A letter is small enough for the lens to be nearly flat across it, so one matrix places it.
pub fn letter_transform(lens: Lens, patch: Patch, letter: Letter) -> Text {
  (middle, half) = (letter.middle * patch.half_width, patch.half_height)
  across = (
    lens.project(patch.point(middle + half, 0.0)) - lens.project(patch.point(middle - half, 0.0))
  ) / letter_size
  down = (lens.project(patch.point(middle, -half)) - lens.project(patch.point(middle, half)))
    / letter_size
  center = lens.project(patch.point(middle, 0.0))
  numbers = [across.x, across.y, down.x, down.y, center.x, center.y].map(it => it.to_fixed(4))
  "matrix({numbers.join(" ")})"
}

// Finds the fastest and the furthest part of the title, anywhere within its outline.
//
// Both are peaks of something that changes smoothly over the title, and more sharply the nearer it
// is to the eye. So this samples a grid that's finer for a nearer eye, and fits parabolas to find a
// peak that falls between samples.
import vectors { vec3 }
import ./sphere { Vector }
import ./title { Patch }

// The most that samples are apart, as a share of the title's distance from the eye. A search for
// the worst cases found errors of 1% and 0.2° with these, where README.md allows 2% and 0.5°.
const speed_spacing = 0.2
const offset_spacing = 0.35

// A title that leaps across the dome in one frame has a sharper peak of speed. The grid is this
// much finer again for each dome radius that it leaps.
const leap_refinement = 5.0

// Half of the title's width or height. It's stepped through by the tangent of half the angle, which
// gives a cosine and a sine with no trigonometry.
pub data Reach { radians: F64, tangent: F64 }

// The title in one frame. Its own axes are `center`, `right` and `up`, in that order.
pub data Outline { center: Vector, right: Vector, up: Vector, across: Reach, above: Reach }

pub fn Outline.new(patch: Patch) -> Outline {
  Outline {
    center: patch.center,
    right: patch.right,
    up: patch.up,
    across: Reach(patch.half_width),
    above: Reach(patch.half_height),
  }
}

// The most that any part has moved across someone's view since `before`, in degrees.
pub fn Outline.greatest_move(self, before: Outline, eye: Vector) -> F64 {
  distance = min(before.distance_from(eye), @distance_from(eye))
  leap = (@center - before.center).length()

  // A title keeps its proportions, so each part was `scale` times as far from the center. Skipping
  // that for a title of one size was timed, and is slower.
  scale = before.across.radians / @across.radians
  @widest_angle(speed_spacing * distance / (1.0 + leap_refinement * leap), (across, above) => {
    was = part_at(across.times(scale), above.times(scale))
    unit(@to_dome(part_at(across, above)) - eye) - unit(before.to_dome(was) - eye)
  })
}

// The furthest that any part is from where someone is looking, in degrees.
pub fn Outline.greatest_offset(self, eye: Vector, gaze: Vector) -> F64 {
  (own_eye, own_gaze) = (@to_own(eye), @to_own(gaze))
  @widest_angle(
    offset_spacing * @distance_from(eye),
    (across, above) => unit(part_at(across, above) - own_eye) - own_gaze,
  )
}

// `chord` is given how far a part is across and above the center, and subtracts two unit lines of
// sight. Unlike their cosine, that keeps a tiny angle from being lost to rounding.
inline fn Outline.widest_angle(self, spacing: F64, chord: fn(Angle, Angle) -> Vector) -> F64 {
  squared = @across.peak(spacing, across => {
    @above.peak(spacing, above => chord(across, above).length_squared())
  })

  // A parabola can rise a little above the longest chord, which is 2.
  2.0 * min(squared.sqrt() / 2.0, 1.0).asin().to_degrees()
}

// A part, in the title's own axes.
fn part_at(across: Angle, above: Angle) -> Vector {
  vec3(across.cos * above.cos, across.sin * above.cos, above.sin)
}

// How far the nearest part is from an eye.
fn Outline.distance_from(self, eye: Vector) -> F64 {
  own = @to_own(eye)
  toward = @above.greatest_dot(@across.greatest_dot(own.x, own.y), own.z)
  (1.0 + eye.length_squared() - 2.0 * toward).sqrt()
}

fn Outline.to_own(self, vector: Vector) -> Vector {
  vec3(vector.dot(@center), vector.dot(@right), vector.dot(@up))
}

fn Outline.to_dome(self, own: Vector) -> Vector { @center * own.x + @right * own.y + @up * own.z }

// A line of sight always has some length, and the tests that `normalize` makes are slow.
fn unit(sight: Vector) -> Vector { sight * (1.0 / sight.length()) }

fn Reach.new(degrees: F64) -> Reach {
  Reach { radians: degrees.to_radians(), tangent: (degrees.to_radians() / 2.0).tan() }
}

// The most that `measure` comes to from one end to the other. It's never negative.
inline fn Reach.peak(self, spacing: F64, measure: fn(Angle) -> F64) -> F64 {
  // An even number of steps takes in the middle, which is often the peak.
  steps = 2 * ((@radians / spacing).ceil().to_int() else panic("an eye is never on the dome"))
  stride = 2.0 * @tangent / F64(steps)
  var peak = 0.0, first = 0.0, middle = 0.0
  for step in 0..=steps {
    last = measure(Angle(stride * F64(step) - @tangent))
    peak = max(peak, last)

    // The parabola through the latest three samples counts if its top is among them.
    (slope, bend) = ((last - first) / 2.0, 2.0 * middle - first - last)
    if step >= 2 and slope.abs() < bend { peak = max(peak, middle + slope * slope / (2.0 * bend)) }
    first = middle
    middle = last
  }

  peak
}

// The most that `ahead * cos + aside * sin` comes to for any angle that's within reach.
fn Reach.greatest_dot(self, ahead: F64, aside: F64) -> F64 {
  Angle { cos, sin } = Angle(@tangent)
  if aside.abs() * cos <= ahead * sin { return (ahead * ahead + aside * aside).sqrt() }
  ahead * cos + aside.abs() * sin
}

data Angle { cos: F64, sin: F64 }

fn Angle.new(half_tangent: F64) -> Angle {
  scale = 2.0 / (1.0 + half_tangent * half_tangent)
  Angle { cos: scale - 1.0, sin: scale * half_tangent }
}

// Multiplies an angle of up to 45° by a `scale` that changes it by under 1°. Short series stand in
// for an arc, a cosine and a sine. The change is right to 0.03%, and a `scale` of 1 makes none.
fn Angle.times(self, scale: F64) -> Angle {
  sag = 1.0 - @cos
  radians = @sin * (1.0 + sag * (1.0 / 3.0 + sag * (2.0 / 15.0 + sag * (2.0 / 35.0))))
  change = radians * (scale - 1.0)
  kept = 1.0 - change * change * 0.5
  Angle { cos: @cos * kept - @sin * change, sin: @sin * kept + @cos * change }
}

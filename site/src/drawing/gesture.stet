// One drag on a picture of the dome, from the press to the release.
import ../rules/curve { Curve }
import ../rules/flight { Places }
import ../rules/reshaping
import ../rules/sphere { Place, Vector }
import ./lens { Lens, Spot }

pub table Tool | label: Str | hint: Str {
  reshape      | "Reshape"  | "Drag a point in either view, or drag the line to bend it."
  slide        | "Slide"    | "Drag anywhere to slide the whole path over the dome."
  draw         | "Draw"     | "Draw a stroke in either view, and it becomes the path."
}

// In a picture's units. It's about 2° in the fisheye.
const zenith_pull = 5.0

// A point's `offset` keeps it from jumping to the pointer when it's caught by its edge.
type Grip =
  | point(index: Size, offset: Spot)
  | path(from: Vector, before: Places)
  | pen(stroke: List<Vector>, last: Spot)

// `places` is what the path would be if the drag ended now.
pub type Gesture { pub readonly lens: Lens, pub readonly places: Places, grip: Grip }

// Returns none if there's nothing within `reach` of the spot for the tool to take hold of.
pub fn Gesture.begin(tool: Tool, lens: Lens, places: Places, spot: Spot, reach: F64) -> Gesture? {
  match tool {
    :reshape => hold_point(lens, places, spot, reach) else bend_line(lens, places, spot, reach)
    :slide => Gesture { lens, places, grip: :path(lens.point_at(spot), places) }
    :draw => Gesture { lens, places, grip: :pen([aimed_at(lens, spot)], spot) }
  }
}

fn hold_point(lens: Lens, places: Places, spot: Spot, reach: F64) -> Gesture? {
  offsets = List.filled_by(places.size, i => (i, lens.project(places[i].direction()) - spot))

  // Of points that coincide, the last is drawn on top.
  (index, offset) = try offsets.reversed().min_by(((_, gap)) => gap.length())
  if offset.length() > reach { return none }
  Gesture { lens, places, grip: :point(index, offset) }
}

fn bend_line(lens: Lens, places: Places, spot: Spot, reach: F64) -> Gesture? {
  path = Curve.through(places)
  drawn = path.samples.map(sample => lens.project(sample.point))
  offsets = List.filled_by(drawn.size - 1, i => {
    (path.samples[i + 1].leg, nearest_between(drawn[i], drawn[i + 1], spot) - spot)
  })

  (leg, offset) = try offsets.min_by(((_, gap)) => gap.length())
  if offset.length() > reach { return none }
  longer = try reshaping.with_place(places, leg + 1, Place.nearest(lens.point_at(spot + offset)))
  Gesture { lens, places: longer, grip: :point(leg + 1, offset) }
}

// The nearest that a straight stroke comes to a spot.
fn nearest_between(from: Spot, to: Spot, spot: Spot) -> Spot {
  if from == to { return from }
  along = to - from
  from + along * (along.dot(spot - from) / along.length_squared()).clamp(0.0, 1.0)
}

pub fn Gesture.move_to(edit self, spot: Spot) {
  match edit @grip {
    :point(index, offset) =>
      @places[index] = @places[index].moved_to(aimed_at(@lens, spot + offset))
    :path(from, before) => @places = reshaping.slid(before, from, @lens.point_at(spot))
    :pen(stroke, last) => {
      // A quick hand passes over the zenith between two moves.
      if is_near_zenith(@lens, nearest_between(last, spot, @lens.project(sphere.zenith))) {
        stroke.push(sphere.zenith)
      }

      stroke.push(aimed_at(@lens, spot))
      last = spot
      if reshaping.along_stroke(stroke) is some(drawn) {
        @places = drawn.map(place => snapped(@lens, place))
      }
    }
  }
}

// No hand can hit the zenith exactly, and a level title has to swing round for a near miss.
fn aimed_at(lens: Lens, spot: Spot) -> Vector {
  if is_near_zenith(lens, spot) { sphere.zenith } else { lens.point_at(spot) }
}

// A place is rounded, and is on an arc between two moves, so it can be nearer than the hand came.
fn snapped(lens: Lens, place: Place) -> Place {
  if is_near_zenith(lens, lens.project(place.direction())) {
    place.moved_to(sphere.zenith)
  } else {
    place
  }
}

fn is_near_zenith(lens: Lens, spot: Spot) -> Bool {
  (spot - lens.project(sphere.zenith)).length() <= zenith_pull
}

pub fn Gesture.held_index(self) -> Size? {
  if @grip is :point(index, _) { index } else { none }
}

// The ways in which a path's places can be changed.
import ./curve { Curve }
import ./flight { Places, max_places }
import ./sphere { Place, Vector, is_at_zenith }
import ./timetable { Stop }

// Both are in degrees. A stroke that's shorter is taken for a slip of the hand.
const shortest_stroke = 5.0
const spacing_when_drawn = 28.0

// Returns none if the path has no room for another place.
pub fn with_place(places: Places, index: Size, place: Place) -> Places? {
  Places.of(places[..index] + [place] + places[index..])
}

// Returns none if only the two ends are left. A stop that becomes an end loses its cue.
pub fn without_place(places: Places, index: Size) -> Places? {
  rest = places[..index] + places[index + 1..]
  Places.of(List.filled_by(rest.size, i => {
    if i == 0 or i == rest.size - 1 { without_cue(rest[i]) } else { rest[i] }
  }))
}

fn without_cue(place: Place) -> Place {
  Place { ..place, stop: place.stop.map(stop => Stop { ..stop, cue: none }) }
}

// Adds a place in the middle of a leg.
pub fn split_leg(places: Places, leg: Size) -> Places? {
  path = Curve.through(places)
  samples = path.samples.filter(sample => sample.leg == leg)
  with_place(places, leg + 1, Place.nearest(samples[samples.size / 2].point))
}

// Slides the whole path over the sphere. It keeps its shape until part of it meets the rim.
pub fn slid(places: Places, from: Vector, to: Vector) -> Places {
  places.map(place => place.moved_to(sphere.carry(place.direction(), from, to)))
}

// Spaces places evenly along a stroke, however fast or shakily it was drawn. Wherever it's on the
// zenith, it's cut into pieces that are spaced separately, so that a place falls there.
pub fn along_stroke(stroke: [Vector]) -> Places? {
  if stroke.size < 2 or Curve.joining(stroke).length() < shortest_stroke { return none }
  var pieces = List<Piece>(), start = 0
  for i in 1..stroke.size {
    if i == stroke.size - 1 or is_at_zenith(stroke[i]) {
      pieces.push(Piece(stroke[start..i + 1]))
      start = i
    }
  }

  // With too many places, they're taken from wherever they're closest together.
  while pieces.sum(piece => piece.places_added()) >= max_places {
    closest = List
        .filled_by(pieces.size, i => i)
        .filter(i => pieces[i].legs > 1)
        .min_by(i => pieces[i].line.length() / F64(pieces[i].legs - 1))
      else panic("only the two end pieces add a place with one leg")
    pieces[closest].legs -= 1
  }

  added = pieces.flat_map(piece => piece.places())
  first = Place.nearest(stroke[0])
  Places.of([first] + if added.is_empty() { [first] } else { added })
}

data Piece { line: Curve, legs: Size, is_loop: Bool }

fn Piece.new(points: [Vector]) -> Piece {
  line = Curve.joining(points)
  Piece {
    line,
    legs: (line.length() / spacing_when_drawn).ceil().to_int_clamped(1, max_places - 1),
    is_loop: is_at_zenith(points[0]) and is_at_zenith(points[points.size - 1]),
  }
}

// A loop of one leg would only repeat the zenith.
fn Piece.places_added(self) -> Size {
  if @is_loop and @legs == 1 { 0 } else { @legs }
}

// These don't include its start, which the piece before ends with.
fn Piece.places(self) -> List<Place> {
  List.filled_by(@places_added(), i => Place.nearest(@line.at(F64(i + 1) / F64(@legs))))
}

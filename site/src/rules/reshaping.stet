// The ways in which a path's places can be changed.
import ./curve { Curve }
import ./flight { Places, max_places }
import ./sphere { Place, Vector }
import ./timetable { Stop }

// Both are in degrees. A stroke that's shorter is taken for a slip of the hand.
const shortest_stroke = 5.0
const spacing_when_drawn = 28.0

// Returns none if the path has no room for another place.
pub fn with_place(places: Places, index: Size, place: Place) -> Places? {
  Places.of(places[..index] + [place] + places[index..])
}

// Returns none if only the two ends are left. A stop that becomes an end loses its cue.
pub fn without_place(places: Places, index: Size) -> Places? {
  rest = places[..index] + places[index + 1..]
  Places.of(List.filled_by(rest.size, i => {
    if i == 0 or i == rest.size - 1 { without_cue(rest[i]) } else { rest[i] }
  }))
}

fn without_cue(place: Place) -> Place {
  Place { ..place, stop: place.stop.map(stop => Stop { ..stop, cue: none }) }
}

// Adds a place in the middle of a leg.
pub fn split_leg(places: Places, leg: Size) -> Places? {
  path = Curve.through(places)
  samples = path.samples.filter(sample => sample.leg == leg)
  with_place(places, leg + 1, Place.nearest(samples[samples.size / 2].point))
}

// Slides the whole path over the sphere. It keeps its shape until part of it meets the rim.
pub fn slid(places: Places, from: Vector, to: Vector) -> Places {
  places.map(place => place.moved_to(sphere.carry(place.direction(), from, to)))
}

// Spaces places evenly along a stroke, however fast or shakily it was drawn.
pub fn along_stroke(stroke: [Vector]) -> Places? {
  if stroke.size < 2 { return none }
  line = Curve.joining(stroke)
  if line.length() < shortest_stroke { return none }
  legs = (line.length() / spacing_when_drawn).ceil().to_int_clamped(1, max_places - 1)
  Places.of(List.filled_by(legs + 1, i => Place.nearest(line.at(F64(i) / F64(legs)))))
}

// Everything that a designer chooses. This is what's saved, and what Undo goes back through.
import json { Json }
import ./flight { Flight, Places }
import ./theater { Theater }
import ./title { Title }

pub type SpeedLimit = Int where 2 <= it <= 60
pub type ViewingRange = Int where 20 <= it <= 120

// `speed` is in degrees a second, and `range` in degrees from the resting gaze.
pub data Limits { speed: SpeedLimit = 15, range: ViewingRange = 70 }
pub Limits is Json

pub data Show {
  title: Title,
  flight: Flight,
  theater: Theater = Theater {},
  limits: Limits = Limits {},
}

pub Show is Json

pub fn Show.with_places(self, places: Places) -> Show {
  Show { ..self, flight: Flight { ..@flight, places } }
}

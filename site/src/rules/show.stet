// Everything that a designer chooses. This is what's saved, and what Undo goes back through.
import json { Json }
import ./flight { Flight, Places }
import ./theater { Theater }
import ./title { Title }

pub const min_speed_limit = 2
pub const max_speed_limit = 60
pub const min_viewing_range = 20
pub const max_viewing_range = 120

pub type SpeedLimit = Int where min_speed_limit <= it <= max_speed_limit
pub type ViewingRange = Int where min_viewing_range <= it <= max_viewing_range

// `speed` is in degrees a second, and `range` in degrees from the resting gaze.
pub data Limits { speed: SpeedLimit = 15, range: ViewingRange = 70 }
pub Limits is Json

pub data Show {
  title: Title,
  flight: Flight,
  theater: Theater = Theater {},
  limits: Limits = Limits {},
}

pub Show is Json

pub fn Show.with_places(self, places: Places) -> Show {
  Show { ..self, flight: Flight { ..@flight, places } }
}

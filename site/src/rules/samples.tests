// A show that's simple enough to work out without this program. The figures that tests expect of
// it came from a separate calculation in plain trigonometry.
import ./flight { Flight }
import ./show { Limits, Show }
import ./sphere { Azimuth, Place }
import ./theater { Theater }
import ./title { Title }

// A title that's 41° by 10° climbs the center line for 80°, ending just past the zenith.
pub const climb = Show {
  title: Title { words: "ABCDE", width: 41 },
  flight: Flight { places: [Place(0.0, 20.0), Place(180.0, 80.0)], seconds: 8 },
  theater: Theater { rows: 3, seats_per_row: 3 },
  limits: Limits { speed: 12, range: 60 },
}

// The starting theater, where any angle up to 120° is in range.
pub fn in_starting_theater(flight: Flight) -> Show {
  Show { title: Title { words: "ANDROMEDA", width: 48 }, flight, limits: Limits { range: 120 } }
}

// A wide title rises close to one end of the front row, which sees it fastest between its middle
// and its end.
pub fn voyage(azimuth: Azimuth) -> Show {
  Show {
    ..in_starting_theater(Flight {
      places: [Place(azimuth, 5.0), Place(azimuth, 40.0)],
      seconds: 5,
    }),
    title: Title { words: "A Voyage to the Edge", width: 90 },
  }
}

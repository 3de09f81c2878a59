// A show that's simple enough to work out without this program. The figures that tests expect of
// it came from a separate calculation in plain trigonometry.
import ./flight { Flight }
import ./show { Limits, Show }
import ./sphere { Place }
import ./theater { Theater }
import ./title { Title }

// A title that's 41° by 10° climbs the center line for 80°, ending just past the zenith.
pub const climb = Show {
  title: Title { words: "ABCDE", width: 41 },
  flight: Flight { places: [Place(0.0, 20.0), Place(180.0, 80.0)], seconds: 8 },
  theater: Theater { rows: 3, seats_per_row: 3 },
  limits: Limits { speed: 12, range: 60 },
}

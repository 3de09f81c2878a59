// Shows to start from. Each one brings out something that a flat monitor hides.
import ./flight { Flight }
import ./show { Show }
import ./sphere { Place }
import ./theater { Theater }
import ./timetable { Stop }
import ./title { Title }

pub table Example | label: Str          | lesson: Str {
  sweep           | "Opening sweep"     | "Gentle on a monitor, but not from the front rows"
  overhead        | "Straight overhead" | "Through the zenith, turning round without a flip"
  orbit           | "Round the rim"     | "A level dome, and a lot of turned heads"
  rise            | "Slow rise"         | "Comfortable from every seat"
  stop            | "Stop to be read"   | "Flies in on cue, holds still, and flies out"
}

pub fn Example.show(self) -> Show {
  match self {
    :sweep => Show {
      title: Title { words: "ANDROMEDA", width: 48 },
      flight: Flight {
        places: [Place(-44.0, 16.0), Place(-36.0, 62.0), Place(56.0, 36.0)],
        seconds: 8,
      },
    }
    :overhead => Show {
      title: Title { words: "ZENITH", width: 36 },
      flight: Flight {
        places: [Place(0.0, 20.0), Place(0.0, 90.0), Place(180.0, 40.0)],
        seconds: 16,
        upright: :rim,
      },
    }
    :orbit => Show {
      title: Title { words: "THE GRAND TOUR", width: 60 },
      flight: Flight {
        places: List.filled_by(6, i => Place(F64(i) * 60.0 - 150.0, 25.0)),
        seconds: 30,
        upright: :rim,
      },
      theater: Theater { tilt: 0, recline: 35 },
    }
    :rise => Show {
      title: Title { words: "First Light", width: 46 },
      flight: Flight { places: [Place(0.0, 10.0), Place(0.0, 52.0)], seconds: 10, pacing: :eased },
    }
    :stop => Show {
      title: Title { words: "ORION", width: 32 },
      flight: Flight {
        places: [
          Place(-20.0, 12.0),
          Place { azimuth: 0.0, elevation: 32.0, stop: Stop { hold: 4.0, cue: 5.0 } },
          Place(12.0, 54.0),
        ],
        seconds: 13,
      },
    }
  }
}

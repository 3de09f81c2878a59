// Reads the whole page back on generated shows. The claims stop at the rules, so this is what
// checks that the page gives them the right show, and shows the right answer in the right place.
import test_tabs { BrowserTab, css }
import ../rules/comfort
import ../rules/flight { Flight }
import ../rules/model { Figures }
import ../rules/records
import ../rules/samples { generated_show, generated_flight_with_stops, with_growth }
import ../rules/show { Limits, Show }
import ../rules/theater { Seat }
import ./driver { exported, open_with, saved_show }

with test_tabs

// Opening the page is slow, so these try just a few shows, and the rules' tests try many more.
const seeds: List<u64> = List.filled_by(20, i => u64(i))

// The model's worst figures for each seat, a row at a time.
fn worst_figures(design: Show) -> List<List<Figures>> {
  frames = model.parts_by_frame(design.title, design.flight.poses())
  List.filled_by(
    design.theater.rows,
    row => List.filled_by(design.theater.seats_per_row, column => {
      worst_of(
        List.filled_by(
          frames.size,
          frame => model.figures(design, Seat { row, column }, frames, frame),
        )
      )
    }),
  )
}

fn worst_of(figures: [Figures]) -> Figures {
  var worst = Figures { speed: 0.0, offset: 0.0 }
  for it in figures {
    worst = Figures { speed: max(worst.speed, it.speed), offset: max(worst.offset, it.offset) }
  }

  worst
}

data Reasons { is_fast: Bool, is_far: Bool }

fn Reasons.is_flagged(self) -> Bool { @is_fast or @is_far }

// What the plan says of a seat, which its color has to say too.
fn reasons_for(tab: BrowserTab, row: Int, column: Int) -> Reasons {
  id = "#seat-{row}-{column}"
  label = tab.attribute(css(id), "aria-label") else panic("a seat has a label")
  reasons = Reasons { is_fast: label.contains("too fast"), is_far: label.contains("out of range") }
  expect label.ends_with(": fine") == not reasons.is_flagged()
  expect (tab.count(css("{id}.fast")) == 1) == reasons.is_fast
  expect (tab.count(css("{id}.far")) == 1) == reasons.is_far
  reasons
}

fn number_in(cell: Str) -> F64 { cell.cut_text("°").0.to_float() else panic("it's a figure") }

// The figures may be out by 2% and half a degree, and are then rounded up to a tenth.
fn expect_true_page(tab: BrowserTab, limits: Limits, rows: [List<Figures>]) {
  (speed_limit, range) = (F64(limits.speed), F64(limits.range))
  var everyone = List<Reasons>()
  for row, seats in rows {
    given = List.filled_by(seats.size, column => reasons_for(tab, row, column))
    for column, seen in seats {
      Reasons { is_fast, is_far } = given[column]
      expect if is_fast {
        seen.speed * 1.02 > speed_limit
      } else {
        seen.speed * 0.98 <= speed_limit
      }

      expect if is_far { seen.offset + 0.5 > range } else { seen.offset - 0.5 <= range }
    }

    cells = tab.texts(css(".rows tbody tr:nth-child({row + 1}) td"))
    (worst, speed, offset) = (worst_of(seats), number_in(cells[1]), number_in(cells[2]))
    expect worst.speed * 0.98 - 1e-9 <= speed <= worst.speed * 1.02 + 0.1
    expect min(worst.offset, 120.0) - 0.5 <= offset
    expect offset <= worst.offset + 0.6 or worst.offset > 120.0
    expect (speed > speed_limit) == given.any(it => it.is_fast)
    expect (offset > range) == given.any(it => it.is_far)
    expect cells[3] == "{given.count(it => it.is_flagged())} of {seats.size}"
    everyone.append(given)
  }

  flagged = everyone.count(it => it.is_flagged())
  verdict = if flagged == 0 {
    "All {everyone.size} seats are fine"
  } else {
    "{flagged} of {everyone.size} seats flagged"
  }

  expect tab.texts(css("#verdict")) == [verdict]
  expect tab.texts(css(".legend li")) == [
    "{everyone.count(it => it.is_fast)} too fast",
    "{everyone.count(it => it.is_far)} out of range",
    "{everyone.size - flagged} fine",
  ]
}

// The limits are set by one seat's figures, so that some seats are over them and some aren't.
test "the plan and the table say what the model sees from each seat" {
  set_time_limit(120s)
  expect_true_plan(generated_show(each(seeds)))
}

test "the plan and the table say what the model sees of a title that grows or shrinks" {
  set_time_limit(120s)
  seed = each(seeds[..10])
  expect_true_plan(with_growth(generated_show(seed), seed))
}

fn expect_true_plan(design: Show) {
  worst = worst_figures(design)
  Figures { speed, offset } = worst[1][1]
  limits = Limits {
    speed: speed.round().to_int_clamped(2, 60),
    range: offset.round().to_int_clamped(20, 120),
  }

  expect_true_page(open_with(Show { ..design, limits }), limits, worst)
}

// The limit is low enough that some of these can't be slowed down enough.
test "slowing down leaves no seat too fast, and changes only the duration" {
  set_time_limit(120s)
  design = Show { ..generated_show(each(seeds)), limits: Limits { speed: 4 } }
  tab = open_with(design)
  if tab.is_visible("0 too fast") { return }
  tab.click("Slow it down for every seat")
  slowed = saved_show(tab)
  if comfort.gentle_seconds(design) is some(seconds) {
    expect slowed == Show { ..design, flight: Flight { ..design.flight, seconds } }
    expect tab.is_visible("0 too fast")
  } else {
    expect slowed == design and tab.has_text(css(".toast"), "is too fast.")
  }
}

// The export's own tests run as native code, and this shows that a browser writes the same files.
test "the downloads are the files that the export's tests read" {
  set_time_limit(120s)
  expect_true_downloads(generated_show(each(seeds)))
}

fn expect_true_downloads(design: Show) {
  files = exported(open_with(design))
  expect files.csv == records.to_csv(design.flight, design.title)
  expect files.json == records.to_json(design.flight, design.title)
}

test "the downloads of a title that stops are the files that the export's tests read" {
  set_time_limit(120s)
  seed = each(seeds[..10])
  expect_true_downloads(Show { ..generated_show(seed), flight: generated_flight_with_stops(seed) })
}

test "the downloads of a title that grows or shrinks are the files that the export's tests read" {
  set_time_limit(120s)
  seed = each(seeds[..5])
  expect_true_downloads(with_growth(generated_show(seed), seed))
}

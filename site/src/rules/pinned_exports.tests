// Digests of exported files, which catch any change to an export, down to a byte.
import codec
import random
import sha256
import ./examples { Example }
import ./flight { Flight, Places }
import ./records { to_csv, to_json }
import ./samples {
  generated_azimuth, generated_flight_with_stops, generated_show, on_line, one_width, with_stops,
}
import ./sphere { Place }

fn digest(text: Str) -> Text { codec.hex(sha256.sha256(text)[..8]) }

test "each example exports its pinned CSV and JSON files" {
  (example, expected) = each(
    (Example.sweep, ["54c14e83a60b9d6f", "fab38610252ab1d5"]),
    (Example.overhead, ["95fad2c84c78901a", "ccd249c2a1b864de"]),
    (Example.orbit, ["654bb3aa5ece96b1", "1bb42dd885bfe5b0"]),
    (Example.rise, ["50d44b071799a1e8", "95c9f9a98f1d14d2"]),
    (Example.stop, ["69b4272c76971af4", "43ef296988184ea2"]),
  )
  flight = example.show().flight
  expect [digest(to_csv(flight, one_width)), digest(to_json(flight, one_width))] == expected
}

test "200 generated shows with no stops export their pinned CSV files" {
  set_time_limit(120s)
  files =
    List.filled_by(200, i => to_csv(generated_show(u64(i), max_seconds: 12).flight, one_width))
  expect digest(files.join("")) == "7bc138a7e80b8d50"
}

test "100 generated shows with stops export their pinned CSV and JSON files" {
  set_time_limit(120s)
  flights = List.filled_by(100, i => generated_flight_with_stops(u64(i)))
  expect digest(flights.map(it => to_csv(it, one_width)).join("")) == "4a7cdd57b380f769"
  expect digest(flights.map(it => to_json(it, one_width)).join("")) == "f67f90768af50504"
}

test "200 generated shows that cross the zenith once, or just miss it, export their pinned CSV files" {
  set_time_limit(120s)
  files = List.filled_by(200, i => {
    var chance = random.new(u64(i))
    (azimuth, bend) = (generated_azimuth(edit chance), [0.0, 0.0, 0.1, -2.0, 30.0][chance.below(5)])
    (from, to) = (Place(azimuth, 20.0), on_line(azimuth + bend, true, F64(chance.between(0, 89))))
    top = Place(0.0, 90.0)
    aside = on_line(azimuth + 90.0, false, 89.9)
    routes: List<Places> = [
      [from, to],
      [from, top, to],
      [top, from, top, to, top],
      [from, aside, to],
    ]
    plain = Flight {
      ..generated_show(u64(i), max_seconds: 6).flight,
      places: routes[i % 4],
      upright: :rim,
    }

    to_csv(if chance.chance(0.5) { with_stops(plain, u64(i)) } else { plain }, one_width)
  })

  expect digest(files.join("")) == "350850ff72a2b0f6"
}

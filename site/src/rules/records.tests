import ./samples { climb }
import ./sphere { Place }

test "a CSV file has a header, and then a line for each frame" {
  lines = to_csv(climb.flight).lines().map(line => Text(line))
  expect lines.size == 241
  expect lines[0] == "frame,seconds,azimuth,elevation,rotation,x,y,z,up_x,up_y,up_z"
  expect lines[1]
    == "0,0.000,0.000,20.000,0.000,0.000000,0.939693,0.342020,0.000000,-0.342020,0.939693"
  expect lines[240]
    == "239,7.967,180.000,80.000,0.000,0.000000,-0.173648,0.984808,0.000000,-0.984808,-0.173648"
}

test "a title that stands on the right of the rim is turned a quarter to the left" {
  flight = Flight { places: [Place(90.0, 0.0), Place(90.0, 0.0)], upright: :rim }
  expect to_csv(flight).lines()[1]
    == "0,0.000,90.000,0.000,-90.000,1.000000,0.000000,0.000000,0.000000,0.000000,1.000000"
}

test "both files read back as exactly one record for each frame" (flight: Flight) {
  set_time_limit(120s)
  records = csv.decode<Record>(to_csv(flight), ',')
  expect records.map(it => it.frame) == List.filled_by(flight.seconds * flight.frame_rate, i => i)
  expect json.decode<List<Record>>(to_json(flight)) == records
}

import ./examples { Example }
import ./samples { climb }
import ./sphere { Place }

test "a CSV file has a header, and then a line for each frame" {
  lines = to_csv(climb.flight).lines().map(line => Text(line))
  expect lines.size == 241
  expect lines[0] == "frame,seconds,azimuth,elevation,rotation,x,y,z,up_x,up_y,up_z"
  expect lines[1]
    == "0,0.000,0.000,20.000,0.000,0.000000,0.939693,0.342020,0.000000,-0.342020,0.939693"
  expect lines[240]
    == "239,7.967,180.000,80.000,0.000,0.000000,-0.173648,0.984808,0.000000,-0.984808,-0.173648"
}

test "a title that stands on the right of the rim is turned a quarter to the left" {
  flight = Flight { places: [Place(90.0, 0.0), Place(90.0, 0.0)], upright: :rim }
  expect to_csv(flight).lines()[1]
    == "0,0.000,90.000,0.000,-90.000,1.000000,0.000000,0.000000,0.000000,0.000000,1.000000"
}

test "the opening sweep's export starts, bends and ends where it should" {
  lines = to_csv(Example.sweep.show().flight).lines().map(line => Text(line))
  expect [lines[1], lines[121], lines[240]] == [
    "0,0.000,-44.000,16.000,29.758,-0.667748,0.691474,0.275637,0.008618,-0.363081,0.931718",
    "120,4.000,-23.247,66.140,5.878,-0.159658,0.371670,0.914533,0.070215,-0.919795,0.386066",
    "239,7.967,56.000,36.000,-27.704,0.670705,0.452397,0.587785,-0.163997,-0.682397,0.712348",
  ]
}

test "both files read back as exactly one record for each frame" (flight: Flight) {
  set_time_limit(120s)
  records = csv.decode<Record>(to_csv(flight), ',')
  expect records.map(it => it.frame) == List.filled_by(flight.seconds * flight.frame_rate, i => i)
  expect json.decode<List<Record>>(to_json(flight)) == records
}

test "a title that stays at the zenith isn't rotated" {
  records = of(Flight { places: [Place(0.0, 90.0), Place(90.0, 90.0)], upright: :rim })
  expect records.size == 360
  expect records.all(it => it.elevation == 90.0 and it.rotation == 0.0)
}

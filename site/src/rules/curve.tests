import ./sphere { direction, zenith }

type Places = List<Place> where 2 <= it.size <= 6

test "two places are joined by a great circle, at an even speed" {
  curve = Curve.through([Place(0.0, 30.0), Place(180.0, 30.0)])
  expect curve.length().is_near(120.0, 1e-6)
  expect angle_between(curve.at(0.1), direction(0.0, 42.0)) < 1e-6
  expect angle_between(curve.at(0.5), zenith) < 1e-6
}

test "a curve across the back of the dome takes the short way" {
  expect Curve.through([Place(170.0, 0.0), Place(-170.0, 0.0)]).length().is_near(20.0, 1e-6)
}

test "a bend has no corner, and equal shares are equally long" {
  curve = Curve.through([Place(-60.0, 20.0), Place(-20.0, 50.0), Place(90.0, 20.0)])
  step = curve.length() / 200.0
  for i in 1..200 {
    [before, here, after] =
      [i - 1, i, i + 1].map(n => curve.at(F64(n) / 200.0)) else panic("there are three")
    expect angle_between(before, here).is_near(step, step * 0.001)
    expect angle_between(-heading(here, before), heading(here, after)) < 5.0
  }
}

test "a curve visits its places in order, and stays on the dome" (places: Places) {
  curve = Curve.through(places)
  for i, place in places {
    expect angle_between(curve.samples[i * samples_per_leg].point, place.direction()) < 1e-4
  }

  expect angle_between(curve.at(0.0), places[0].direction()) < 1e-4
  expect angle_between(curve.at(1.0), places[places.size - 1].direction()) < 1e-4
  expect curve.samples.all(it => it.point.z >= 0.0 and it.point.length().is_near(1.0, 1e-9))
}

test "a curve that goes nowhere stays where it is" {
  curve = Curve.through([Place(10.0, 40.0), Place(10.0, 40.0)])
  expect angle_between(curve.at(0.5), direction(10.0, 40.0)) < 1e-6
}

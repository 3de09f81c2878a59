import ./model
import ./sphere { Place, angle_between }

// The claims take the drift as given, so this holds it to the model's way of carrying a title.
test "a title whose rotation changes by just the drift doesn't roll" (
  from: Place,
  to: Place,
  rotation: i32,
) {
  before = Pose { direction: from.direction(), rotation }
  now = Pose {
    direction: to.direction(),
    rotation: Int(rotation) + drift(from.direction(), to.direction()),
  }

  // Opposite points have no one shortest arc, and no title gets that far in a frame.
  if angle_between(before.direction, now.direction) > 179.9 { return }
  expect model.axes(now).roll_since(model.axes(before)).abs() <= 0.000501
}

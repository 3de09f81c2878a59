import ./model
import ./sphere { Place }

expect Title { words: "ABCDE", width: 41 }.height().is_near(10.0, 1e-9)
expect Title { words: "I", width: 90 }.height() == 16.0
expect Title { words: "" }.letters().is_empty()
expect Title { words: "e\u{301}🪐" }.letters().map(it => it.text) == ["e\u{301}", "🪐"]

test "letters share the title's width, from left to right" {
  letters = Title { words: "ABCD", width: 40 }.letters()
  expect letters.map(it => it.middle.round_to(6)) == [-15.0, -5.0, 5.0, 15.0]
}

test "a patch reaches to the title's corners, and the middles of its long edges" {
  patch =
    Title { words: "ABCDE", width: 41 }.patches([Pose { direction: sphere.front, rotation: 0 }])[0]
  (across, above) = (each(-1.0, 0.0, 1.0), each(-1.0, 0.0, 1.0))
  point = patch.point(across * patch.half_width, above * patch.half_height)
  expect sphere.azimuth_of(point).round_to(6) == across * 20.5
  expect sphere.elevation_of(point).round_to(6) == above * 5.0
}

test "a title is as tall as the model has it, whatever its letters" (title: Title) {
  expect title.height().is_near(model.height(title), 1e-9)
  for code in 32..127 {
    repeated = Title { words: "{Char(u8(code))}".repeat(max_letters), width: title.width }
    expect repeated.height().is_near(model.height(repeated), 1e-9)
  }
}

// The figures are held to the model's outline, so this makes them those of the title that's drawn.
test "the title is drawn where the model has it, at any rotation" (
  title: Title,
  place: Place,
  rotation: i32,
) {
  pose = Pose { direction: place.direction(), rotation }
  patch = title.patches([pose])[0]
  for (across, above) in [(-1.0, -1.0), (1.0, 1.0), (0.3, -0.6)] {
    drawn = patch.point(across * patch.half_width, above * patch.half_height)
    part = model.axes(pose).part(across * F64(title.width) / 2.0, above * model.height(title) / 2.0)
    expect (drawn - part).length() < 1e-9
  }
}

import ./sphere { Place }

expect Title { words: "ABCDE", width: 41 }.height().is_near(10.0, 1e-9)
expect Title { words: "I", width: 90 }.height() == 16.0
expect Title { words: "" }.letters().is_empty()
expect Title { words: "e\u{301}🪐" }.letters().map(it => it.text) == ["e\u{301}", "🪐"]

test "letters share the title's width, from left to right" {
  letters = Title { words: "ABCD", width: 40 }.letters()
  expect letters.map(it => it.middle.round_to(6)) == [-15.0, -5.0, 5.0, 15.0]
}

test "the landmarks are the center, the corners, and the middles of the long edges" {
  patch =
    Title { words: "ABCDE", width: 41 }.patches([Pose { direction: sphere.front, rotation: 0 }])[0]
  angles = patch.landmarks()
    .map(it => (sphere.azimuth_of(it).round_to(6), sphere.elevation_of(it).round_to(6)))
  expect angles
    == [(0.0, 0.0), (-20.5, 5.0), (0.0, 5.0), (20.5, 5.0), (-20.5, -5.0), (0.0, -5.0), (20.5, -5.0)]
}

import ./flight { FrameRate, Seconds }
import ./model
import ./sphere { Place }

const ahead = Pose { direction: sphere.front, rotation: 0 }

expect Title { words: "ABCDE", width: 41 }.full_height().is_near(10.0, 1e-9)
expect Title { words: "I", width: 90 }.full_height() == 16.0
expect Title { words: "" }.letters().is_empty()
expect Title { words: "e\u{301}🪐" }.letters().map(it => it.text) == ["e\u{301}", "🪐"]

test "letters share the title's width, from left to right" {
  letters = Title { words: "ABCD", width: 40 }.letters()
  expect letters.map(it => it.middle.round_to(6)) == [-0.75, -0.25, 0.25, 0.75]
}

test "a patch reaches to the title's corners, and the middles of its long edges" {
  patch = Title { words: "ABCDE", width: 41 }.patches([ahead; 2])[0]
  (across, above) = (each(-1.0, 0.0, 1.0), each(-1.0, 0.0, 1.0))
  point = patch.point(across * patch.half_width, above * patch.half_height)
  expect sphere.azimuth_of(point).round_to(6) == across * 20.5
  expect sphere.elevation_of(point).round_to(6) == above * 5.0
}

test "a title is as tall as the model has it, whatever its letters" (title: Title) {
  larger = max(title.width, title.end_width else 0)
  expect title.full_height().is_near(model.height(title.words, larger), 1e-9)
  for code in 32..127 {
    repeated = Title { words: "{Char(u8(code))}".repeat(max_letters), width: title.width }
    expect repeated.full_height().is_near(model.height(repeated.words, title.width), 1e-9)
  }
}

// The figures are held to the model's outline, so this makes them those of the title that's drawn.
test "the title is drawn where the model has it, at any rotation and size" (
  title: Title,
  place: Place,
  rotation: i32,
) {
  pose = Pose { direction: place.direction(), rotation }
  frame = each(0, 13, 47)
  (patch, extent) = (title.patches([pose; 48])[frame], model.extents(title, 48)[frame])
  for (across, above) in [(-1.0, -1.0), (1.0, 1.0), (0.3, -0.6)] {
    drawn = patch.point(across * patch.half_width, above * patch.half_height)
    part = model.axes(pose).part(across * extent.width / 2.0, above * extent.height / 2.0)
    expect (drawn - part).length() < 1e-9
  }
}

test "a title keeps the proportions that it has at the larger of its widths" {
  (title, first, last) = each(
    (Title { words: "IO", width: 20, end_width: 80 }, (20.0, 4.0), (80.0, 16.0)),
    (Title { words: "IO", width: 80, end_width: 20 }, (80.0, 16.0), (20.0, 4.0)),
    (Title { words: "IO", width: 20 }, (20.0, 16.0), (20.0, 16.0)),
    (Title { words: "", width: 20, end_width: 40 }, (20.0, 8.0), (40.0, 16.0)),
  )
  sizes = title.patches([ahead; 900]).map(it => (2.0 * it.half_width, 2.0 * it.half_height))
  expect sizes[0] == first and sizes[899] == last
}

test "a title is drawn at exactly its two widths, and never outside them" (
  width: Width,
  end_width: Width,
  seconds: Seconds,
  frame_rate: FrameRate,
) {
  frames = seconds * frame_rate
  patches = Title { words: "IO", width, end_width }.patches(List.filled(frames, ahead))
  widths = patches.map(it => 2.0 * it.half_width)
  expect widths[0] == F64(width) and widths[frames - 1] == F64(end_width)
  expect widths.all(it => F64(min(width, end_width)) <= it <= F64(max(width, end_width)))
}

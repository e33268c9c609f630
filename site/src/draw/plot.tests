import ../town/bin { Routine }

test "an axis takes in all of its weights, in a few round steps" (one: u32, other: u32) {
  (least, most) = (Int(min(one, other)), Int(max(one, other)))
  marks = Axis.over(least, most, 6).marks()
  expect 2 <= marks.size <= 7 and marks.all(mark => mark % 10 == 0)
  expect marks[0] <= least < marks[1] and most <= marks[marks.size - 1]
}

expect Axis.over(6_219, 11_244, 6).marks() == [6_000, 7_000, 8_000, 9_000, 10_000, 11_000, 12_000]
expect Axis.over(0, 0, 6).marks() == [0, 10]

// Small numbers are drawn often, so many of these are heaped in a corner.
test "on a phone, three drills' points all have labels, which hide nothing" (
  places: [(u8, u8); 27],
) {
  settings = [Setting.as_set] + Routine.all.map(routine => Setting.all_bins(routine))
  points = List.filled_by(27, k => Point {
    number: 1 + k / 9,
    setting: settings[k % 9],
    is_marked: k % 9 == 0,
    sales: places[k].0,
    flagged: places[k].1,
  })

  shown = Plot {
    size: vec2(320, 340),
    across: Axis.over(0, 255, 6),
    up: Axis.over(0, 255, 7),
    points,
  }

  labels = shown.labels()
  for point in points {
    at = shown.place_of(point)
    expect labels.any(it => {
      it.setting == point.setting
        and (it.number else point.number) == point.number
        and (it.at - at).length() < 5
    })

    expect labels.all(it => (it.box.nearest(at) - at).length() > 6)
  }

  for k, label in labels {
    expect not labels[..k].any(other => other.box.overlaps(label.box))
    corner = label.box.middle + label.box.size / 2
    expect corner.x <= 320 and corner.y <= shown.bottom()
  }
}

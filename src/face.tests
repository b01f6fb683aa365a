const small = Screen { diameter: 5 }

fn middle_row(face: Face, time: TimeOfDay) -> List<Int> {
  List.filled_by(5, x => Int(face.snapshots[time].get(Point { x, y: 2 }) else 0))
}

test "overlapping elements light a pixel once" {
  bar = Element { x: 1, y: 2, shape: :icon(["###"]) }
  hand = Element { x: 2, y: 2, shape: :hand(:minute, 2) }
  face = Face.new(small, [bar, hand, bar])

  // The hand covers one pixel of the bar when it points up, and two when it points right.
  expect face.snapshots[0].size == 5 and face.snapshots[15].size == 4
}

test "a pixel is as bright as the brightest element that covers it, in either order" {
  faint = Element { x: 1, y: 2, shape: :icon(["##"]), brightness: 30 }
  window = clock.Window { start: 360, end: 1080 }
  strong = Element { x: 2, y: 2, shape: :icon(["##"]), brightness: 60, during: window }
  face = Face.new(small, if each(true, false) { [faint, strong] } else { [strong, faint] })
  expect middle_row(face, 359) == [0, 3000, 3000, 0, 0]
  expect middle_row(face, 360) == [0, 3000, 6000, 6000, 0]
}

test "a dim takes a share of each element's own brightness, with no rounding" {
  elements = [
    Element { x: 0, y: 2, shape: :icon(["#"]), brightness: 1 },
    Element { x: 1, y: 2, shape: :icon(["#"]), brightness: 33 },
    Element { x: 2, y: 2, shape: :icon(["#"]) },
  ]
  expect middle_row(Face.new(small, elements, [Dim { level: 50 }]), 0) == [50, 1650, 5000, 0, 0]
  expect middle_row(Face.new(small, elements, [Dim { level: 1 }]), 0) == [1, 33, 100, 0, 0]
}

test "a dim with `above` counts a pixel once, and in full, however it's covered or dimmed" {
  // Of the screen's 21 pixels, 2 are under 10% and 3 are over.
  pair = Element { x: 1, y: 2, shape: :icon(["##"]), brightness: 10 }
  window = clock.Window { start: 360, end: 1080 }
  third = Element { x: 3, y: 2, shape: :icon(["#"]), brightness: 33, during: window }
  face = Face.new(small, [pair, pair, third], [Dim { level: 60 }, Dim { level: 50, above: 10 }])
  expect middle_row(face, each(359, 1080)) == [0, 600, 600, 0, 0]
  expect middle_row(face, each(360, 1079)) == [0, 500, 500, 1650, 0]
}

test "a face with no elements is dark" {
  expect Face.new(small, []).snapshots.all(snapshot => snapshot.is_empty())
}

test "an element can't reach off the screen, even for a minute" {
  dot = Element { x: 2, y: 2, shape: :icon(["#"]) }
  corner = Element { x: 0, y: 0, shape: :icon(["#"]), during: clock.Window { start: 1439, end: 0 } }
  expect Face.new(small, [dot, corner]) fails OffScreen {
    element: 1,
    time: 1439,
    pixel: Point { x: 0, y: 0 },
  }
}

test "an icon's dark pixels may lie off the screen" {
  expect Face.new(small, [Element { x: 0, y: 0, shape: :icon([".#.....", "#"]) }]).snapshots[0].size
    == 2
}

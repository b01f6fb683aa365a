import ./element { Element }

fn each_minute(name: Str, shifts: [(Int, Int)]) -> Pattern {
  Pattern { name, minutes_per_shift: 1, shifts: shifts.map(((x, y)) => Point { x, y }) }
}

fn dot_face(diameter: screen.Diameter, x: Int, y: Int, during: clock.Window? = none) -> Face {
  Face.new(screen.Screen { diameter }, [Element { x, y, shape: :icon(["#"]), during }])
}

test "a pattern holds each shift, and carries on past midnight" {
  pattern = Pattern { ..each_minute("slow", [(0, 0), (1, 0), (2, 0)]), minutes_per_shift: 7 }
  minutes: List<Size> = [0, 6, 7, 13, 14, 20, 21, 1440, 1442]
  expect minutes.map(minute => pattern.shift_at(minute).x) == [0, 0, 1, 1, 2, 2, 0, 1, 2]
}

test "a shift may reach the rim, but not pass it" {
  face = dot_face(5, 3, 2)
  expect each_minute("near", [(0, 0), (1, 0), (-3, 0), (0, 2)]).rejection(face) is none
  expect each_minute("far", [(0, 0), each((2, 0), (-4, 0), (0, 3))]).rejection(face) is not none
}

test "a corner of the grid is off the round screen" {
  expect each_minute("corner", [(1, 1)]).rejection(dot_face(5, 3, 3))
    == Rejection { shift: Point { x: 1, y: 1 }, pixel: Point { x: 3, y: 3 }, time: 0 }
}

test "a pixel that's lit for one minute is enough, whichever shift that minute has" {
  face = dot_face(5, 4, 2, clock.Window { start: 1438, end: 1439 })
  expect each_minute("right", [(0, 0), (1, 0)]).rejection(face)?.time == 1438
}

test "no pattern pushes anything off a dark face" {
  expect each_minute("far", [(63, -63)]).rejection(Face.new(screen.Screen { diameter: 5 }, []))
    is none
}

test "a cycle is the fewest whole days that the pattern fits into" {
  pattern = Pattern { ..each_minute("slow", [(0, 0), (1, 0), (2, 0)]), minutes_per_shift: 7 }
  expect pattern.cycle_within(100_000) == 7 * 1440
  expect pattern.cycle_within(7 * 1440 - 1) is none
  expect Pattern { ..pattern, minutes_per_shift: Int.max_value() }.cycle_within(525_600) is none
}

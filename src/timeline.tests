import ./helpers { app_of, crowding_of, render_once, single_spaced }

// The screen has 12 pixels. One is always lit, which is under the limit, and all 12 at `time`.
fn flash_at(time: TimeOfDay) -> Text {
  during = "during {clock.format(time)}-{clock.format((time + 1) % 1440)}"
  "screen 4\nicon at 1,1\n#\nicon at 0,0 {during}\n.##\n####\n####\n.##"
}

fn figures(text: Str, minute: Int) -> Text {
  var app = app_of(text, 365)
  app.jump_to(minute)
  single_spaced(render_once(app, :timeline, (80, 2)).text().lines()[0])
}

test "the figures are for the minute on the face, and count the days before it" {
  (minute, lit, so_far) = each(
    (600, "100.0% TOO MUCH", 0),
    (601, "8.4%", 1),
    (2 * 1440 + 600, "100.0% TOO MUCH", 2),
    (365 * 1440, "8.4%", 365),
  )
  expect figures(flash_at(600), minute)
    == "Lit {lit} Worst 10:00, 100.0% Over 15%: 1 min/day, {so_far} so far"
}

expect figures("screen 4\nlimit 25%\nicon at 0,1\n###", 9)
  == "Lit 25.0% Worst 00:00, 25.0% Over 25%: 0 min/day, 0 so far"

// Returns each column's character, and whether it's red.
fn charted(crowding: Crowding, now: TimeOfDay, columns: Size) -> List<(Char, Bool)> {
  var frame = Frame.new((columns, 1))
  chart(edit frame, crowding, now)
  frame.runs()[0]
    .flat_map(run => run.text.char_list().map(glyph => (glyph, run.style.color == :red)))
}

// A column has the minutes that end within its share of the day.
fn column_of(time: TimeOfDay, columns: Size) -> Int { ((time + 1) * columns - 1) / 1440 }

type Columns = Int where 1 <= it <= 1440

fn expect_chart(crowded: TimeOfDay, now: TimeOfDay, columns: Columns) {
  var expected = List.filled(columns, ('▁', false))
  expected[column_of(crowded, columns)] = ('█', true)
  expected[column_of(now, columns)].0 = '┃'
  expect charted(crowding_of(flash_at(crowded)), now, columns) == expected
}

test "one crowded minute is one red column, and the marker is at the time of day" (
  crowded: TimeOfDay,
  now: TimeOfDay,
  columns: Columns,
) {
  expect_chart(crowded, now, columns)
}

test "a crowded minute shows at either edge of a column" {
  expect_chart(each(0, 59, 60, 1439), each(59, 60), 24)
}

test "the chart's bars go by brightness, though the same pixel is lit all day" {
  text = "screen 1\nlimit 50%\nicon at 0,0\n#\ndim to 10% during 00:00-12:00\ndim to 50% during 12:00-18:00"
  expect charted(crowding_of(text), 0, 4) == [('┃', false), ('▁', false), ('▄', false), ('█', true)]
}

// Reads the pictures back from the terminal, and compares every pixel with a model of one face.
import extra/tui { Color }
import ./helpers { app_of, render_once }
import ./screen { Screen }

// Nothing here is symmetrical, the icons overlap, and `hop` is out of step with the clock. So a
// pixel that's drawn in the wrong place, or for the wrong minute, shows.
const lopsided = """
  screen 9
  dim to 9% during 23:30-00:10
  icon at 3,2 brightness 35%
    ##
    #.
  icon at 3,3 during 06:00-23:58
    ###
  icon at 5,5 during 23:00-00:03
    #
  icon at 4,6 brightness 70% during 07:30-07:31
    ##
  pattern hop every 7: 0,0 2,1 -1,2
  pattern sink every 1: 0,0 -3,2
  """

const round = Screen { diameter: 9 }
const hop = 4
const sink = 5
const run_minutes = 2880

// Returns each lit pixel's brightness, out of 10,000.
fn model_snapshot(time: Int) -> Map<(Int, Int), Int> {
  dim = if time >= 1410 or time < 10 { 9 } else { 100 }
  var snapshot = Map.of([(3, 2), (4, 2), (3, 3)], pixel => (pixel, 35 * dim))
  if 360 <= time < 1438 {
    for x in 3..=5 { snapshot[(x, 3)] = 100 * dim }
  }

  if time >= 1380 or time < 3 { snapshot[(5, 5)] = 100 * dim }
  if time == 450 {
    for x in 4..=5 { snapshot[(x, 6)] = 70 * dim }
  }

  snapshot
}

// Returns the pixels that are lit at this minute of the run, under `hop`.
fn model_lit(minute: Int) -> Map<Point, Int> {
  (right, down) = [(0, 0), (2, 1), (-1, 2)][minute / 7 % 3]
  Map.of_pairs(
    model_snapshot(minute % 1440)
      .map(((x, y), shown) => (Point { x: x + right, y: y + down }, shown))
  )
}

fn model_wear(elapsed: Int) -> Map<Point, Int> {
  var wear = Map<Point, Int>()
  for minute in 0..elapsed {
    for pixel, shown in model_lit(minute) { wear.get_or_insert(pixel, 0) += shown }
  }

  wear
}

// Draws the panes in the smallest room that has this zoom.
fn drawn(pattern: Size, minute: Int, zoom: Int = 1) -> tui.Frame {
  var app = app_of(lopsided)
  app.select(pattern)
  app.jump_to(minute)
  render_once(app, :panes, (18 * zoom + 22, 16))
}

// Returns the colors of the upper and the lower half of each cell in a row.
fn halves(row: [tui.Run]) -> List<(Color, Color)> {
  row.flat_map(
    run => run.text.char_list().map(
      glyph => (
        if glyph is '█' | '▀' { run.style.color } else { run.style.background },
        if glyph is '█' | '▄' { run.style.color } else { run.style.background },
      )
    )
  )
}

// Returns the places where the picture that starts at the column `left` has the wrong color.
fn wrong_pixels(
  frame: tui.Frame,
  left: Int,
  zoom: Int,
  expected: fn(Point) -> Color,
) -> List<Point> {
  rows = frame.runs()[1..].map(row => halves(row))
  var wrong = List<Point>()
  for y in 0..9 * zoom {
    for x in 0..9 * zoom {
      (upper, lower) = rows[y / 2].get(left + x) else (Color.usual, Color.usual)
      pixel = Point { x: x / zoom, y: y / zoom }
      color = if round.has(pixel) { expected(pixel) } else { Color.usual }
      if color != if y % 2 == 0 { upper } else { lower } { wrong.push_unique(pixel) }
    }
  }

  wrong
}

const white = Color.numbered(231)
const dark = Color.numbered(234)
const red = Color.numbered(196)

fn face_color(shown: Int?) -> Color {
  match shown {
    none => dark
    some(10_000) => white
    some(less) => gray.ink(less).color
  }
}

// `amount` is in ten-thousandths of a minute.
fn heat_color(amount: Int) -> Color { heat.ink(amount, run_minutes * 10_000).color }

// These have every shift and every icon, on both days, and the two ends of the run.
fn some_minute() -> Int {
  each(0, 7, 14, 450, 1439, 1440, 1442, 1890, 2879, run_minutes)
}

test "the face is drawn where its wear is counted, and as brightly" {
  (minute, zoom) = (some_minute(), each(1, 3))
  shown = model_lit(minute)
  expect wrong_pixels(drawn(hop, minute, zoom), 0, zoom, pixel => face_color(shown.get(pixel)))
    == []
}

expect drawn(hop, 1449, 3).text().contains("Face, shifted 0,0")
expect drawn(hop, 1442, 3).text().contains("Face, shifted -1,2")

test "each pixel of the heat map has the color of its own wear" {
  (minute, zoom) = (some_minute(), each(1, 3))
  wear = model_wear(minute)
  expect wrong_pixels(
    drawn(hop, minute, zoom),
    9 * zoom + 2,
    zoom,
    pixel => heat_color(wear.get(pixel) else 0),
  ) == []
}

// Returns the words and the swatch's color of some rows of the sidebar, at zoom 1.
fn swatches(frame: tui.Frame, from: Size, to: Size) -> List<(Text, Color)> {
  lines = frame.text().lines()
  rows = frame.runs()
  var found = List<(Text, Color)>()
  for row in from..to {
    (color, _) = halves(rows[row]).get(22) else continue
    words = lines[row].words().list().last_items(2).join(" ")
    if color != :usual { found.push((words, color)) }
  }

  found
}

test "the six hottest pixels are listed in order, in their colors on the heat map" {
  minute = some_minute()
  hottest = model_wear(minute)
    .map((pixel, amount) => (pixel, amount))
    .sorted_by(((pixel, amount)) => (-amount, pixel.y, pixel.x))
  expect swatches(drawn(hop, minute), 1, 7) == hottest.first_items(6).map(
    ((pixel, amount)) => (
      "{pixel.x},{pixel.y} {(amount / 10_000).with_commas()}",
      heat_color(amount),
    )
  )
}

test "the legend has the heat map's colors for shares of the whole run" {
  expect swatches(drawn(hop, 450), 9, 14) == [
    ("100% 2,880", heat_color(2880 * 10_000)),
    ("50% 1,440", heat_color(1440 * 10_000)),
    ("25% 720", heat_color(720 * 10_000)),
    ("10% 288", heat_color(288 * 10_000)),
    ("1% 28", heat_color(28 * 10_000)),
  ]
}

test "a rejection is pictured at its own time, with just the pixels that it pushes off in red" {
  zoom = each(1, 3)
  frame = drawn(sink, each(0, 1000), zoom)
  expect wrong_pixels(frame, 0, zoom, pixel => {
    if (pixel.x, pixel.y) == (4, 6) { return red }
    face_color(model_snapshot(450).get((pixel.x, pixel.y)))
  }) == []
}

test "a rejection names its time, its pixel and where that would go" {
  frame = drawn(sink, 0, 3).text()
  expect frame.contains("Face at 07:30") and frame.contains("Rejected: sink")
  expect frame.contains("Pixel 4,6 is lit at 07:30, and the shift -3,2")
  expect frame.contains("it to 1,8, outside")
}

type Columns = Int where 60 <= it <= 160
type Rows = Int where 3 <= it <= 40

fn text_on(app: App, size: (Int, Int)) -> Text { render_once(app, :panes, size).text() }

fn is_pictured(app: App, size: (Int, Int)) -> Bool { text_on(app, size).contains("Face") }

// Returns the number in "3 more rows", or 0 if none are asked for. The request wraps within the
// terminal's left part, so this ignores the text beside it.
fn asked_for(shown: Str, noun: Str) -> Int {
  words = shown.lines().flat_map(line => line.cut_text("  ").0.words().list())
  at = words.find_where(word => word.starts_with(noun)) else return 0
  words[at - 2].to_int() else panic("no number before {noun}")
}

test "any pattern is pictured, or asks for exactly the room that its pictures lack" (
  diameter: screen.Diameter,
  columns: Columns,
  rows: Rows,
) {
  middle = diameter / 2
  text = "screen {diameter}\nicon at {middle},{middle}\n#\npattern far every 1: 63,63"
  var app = app_of(text, 1)
  app.select(each(0, 4))
  shown = text_on(app, (columns, rows))
  (wide, tall) = (columns + asked_for(shown, "column"), rows + asked_for(shown, "row"))
  expect is_pictured(app, (wide, tall))
  if wide > columns { expect not is_pictured(app, (wide - 1, tall)) }
  if tall > rows { expect not is_pictured(app, (wide, tall - 1)) }
}

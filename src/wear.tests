import ./element { Element }

const round = Screen { diameter: 11 }
const center = Point { x: 5, y: 5 }

fn pattern_of(minutes_per_shift: pattern.MinutesPerShift, shifts: [(Int, Int)]) -> Pattern {
  Pattern { name: "test", minutes_per_shift, shifts: shifts.map(((x, y)) => Point { x, y }) }
}

// Both hands and the icon cover the center all day.
fn analog() -> List<Element> {
  [
    Element { x: 5, y: 5, shape: :hand(:minute, 3) },
    Element { x: 5, y: 5, shape: :hand(:hour, 2) },
    Element { x: 4, y: 5, shape: :icon(["##"]) },
    Element { x: 4, y: 3, shape: :icon(["##"]), during: clock.Window { start: 1400, end: 30 } },
  ]
}

fn wear_of(elements: [Element], pattern: Pattern) -> Wear {
  Wear.new(Frozen.of(Face.new(round, elements)), pattern)
}

test "a pixel under three elements wears one minute a minute" {
  var wear = wear_of(analog(), pattern_of(1, [(0, 0)]))
  wear.seek(2880)
  expect wear.minutes_at(center) == 2880
}

test "a pattern spreads a dot's wear, and the hottest pixels come first" {
  dot = Element { x: 5, y: 5, shape: :icon(["#"]) }
  var wear = wear_of([dot], pattern_of(10, [(1, 0), (0, 1), (0, -1), (0, 1)]))
  expect wear.hottest().is_empty()
  wear.seek(40)
  expect wear.hottest().map(hot => "{hot.pixel}={hot.minutes}") == ["5,6=20", "5,4=10", "6,5=10"]
  expect wear.peak() == 20
}

test "a rejected pattern has no wear to run" {
  expect wear_of(analog(), pattern_of(1, [(0, 0), (3, 0)])) fails pattern.Rejection { .. }
}

// Asks every element about every minute.
fn model_counts(elements: [Element], pattern: Pattern, elapsed: Size) -> Map<Point, Int> {
  var counts = Map<Point, Int>(), step = 0, held = 0
  for minute in 0..elapsed {
    shift = pattern.shifts[step]
    for lit in Set.of(elements.flat_map(element => element.pixels(minute % 1440))) {
      counts.increment(Point { x: lit.x + shift.x, y: lit.y + shift.y })
    }

    held += 1
    if held == pattern.minutes_per_shift { (step, held) = ((step + 1) % pattern.shifts.size, 0) }
  }

  counts
}

type Nudge = Int where -1 <= it <= 1
type Stop = Int where 0 <= it <= 3000
type Hold = Int where 1 <= it <= 100

test "any route to a minute agrees with a plain count" (
  nudges: List<(Nudge, Nudge)>,
  hold: Hold,
  stops: List<Stop>,
) {
  pattern = pattern_of(hold, nudges.map(((x, y)) => (Int(x), Int(y))) + [(0, 0)])
  var wear = wear_of(analog(), pattern)
  for stop in stops { wear.seek(stop) }
  expected = model_counts(analog(), pattern, stops.last() else 0)
  expect Map.of(wear.hottest(), hot => (hot.pixel, hot.minutes)) == expected
}

test "a jump over many cycles agrees with a plain count" {
  // These start over with the clock after 1, 2, 7 and 11 days.
  pattern = pattern_of(each(1, 320, 7, 11), [(0, 0), (1, 0), (-1, 1)])
  var wear = wear_of(analog(), pattern)
  wear.seek(each(0, 5000, 60_000))
  wear.seek(25_001)
  expect Map.of(wear.hottest(), hot => (hot.pixel, hot.minutes))
    == model_counts(analog(), pattern, 25_001)
}

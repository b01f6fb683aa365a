import ./brightness { Dim, Level, Percent }
import ./element { Element }

const round = Screen { diameter: 11 }
const center = Point { x: 5, y: 5 }

fn pattern_of(minutes_per_shift: pattern.MinutesPerShift, shifts: [(Int, Int)]) -> Pattern {
  Pattern { name: "test", minutes_per_shift, shifts: shifts.map(((x, y)) => Point { x, y }) }
}

// Both hands and the icon cover the center all day.
fn analog() -> List<Element> {
  [
    Element { x: 5, y: 5, shape: :hand(:minute, 3) },
    Element { x: 5, y: 5, shape: :hand(:hour, 2) },
    Element { x: 4, y: 5, shape: :icon(["##"]) },
    Element { x: 4, y: 3, shape: :icon(["##"]), during: clock.Window { start: 1400, end: 30 } },
  ]
}

fn wear_of(elements: [Element], pattern: Pattern, dims: [Dim] = []) -> Wear {
  Wear.new(Frozen.of(Face.new(round, elements, dims)), pattern)
}

fn analog_at(levels: [Level]) -> List<Element> {
  List.filled_by(4, index => Element { ..analog()[index], brightness: levels[index] })
}

// These overlap from 23:30 to midnight.
fn dims_at(levels: [Level]) -> List<Dim> {
  [
    Dim { level: levels[0], during: clock.Window { start: 1410, end: 420 } },
    Dim { level: levels[1], during: clock.Window { start: 1200, end: 0 } },
  ]
}

test "a pixel under three elements wears one minute a minute" {
  var wear = wear_of(analog(), pattern_of(1, [(0, 0)]))
  wear.seek(2880)
  expect wear.amount_at(center) == 2880 * 10_000
}

test "a pixel under three dimmed elements wears as the brightest does" (levels: [Level; 4]) {
  var wear = wear_of(analog_at(levels), pattern_of(1, [(0, 0)]))
  wear.seek(100)
  expect wear.amount_at(center) == max(levels[0], max(levels[1], levels[2])) * 10_000
}

test "a pattern spreads a dot's wear, and the hottest pixels come first" {
  dot = Element { x: 5, y: 5, shape: :icon(["#"]) }
  var wear = wear_of([dot], pattern_of(10, [(1, 0), (0, 1), (0, -1), (0, 1)]))
  expect wear.hottest().is_empty()
  wear.seek(40)
  expect wear.hottest().map(hot => "{hot.pixel}={whole_minutes(hot.amount)}")
    == ["5,6=20", "5,4=10", "6,5=10"]
  expect wear.peak() == 20 * 10_000
}

test "a rejected pattern has no wear to run" {
  expect wear_of(analog(), pattern_of(1, [(0, 0), (3, 0)])) fails pattern.Rejection { .. }
}

// The screen has 97 pixels.
fn is_more_lit_than(percent: Percent, elements: [Element], time: clock.TimeOfDay) -> Bool {
  Set.of(elements.flat_map(element => element.pixels(time))).size > 97 * percent / 100
}

// Asks every element and every dim about every minute.
fn model_amounts(
  elements: [Element],
  dims: [Dim],
  pattern: Pattern,
  elapsed: Size,
) -> Map<Point, Int> {
  var amounts = Map<Point, Int>(), step = 0, held = 0
  brightest_first = elements.sorted_by(element => -element.brightness)
  for minute in 0..elapsed {
    shift = pattern.shifts[step]
    var lowest = 100, lit_so_far = Set<Point>()
    for dim in dims {
      if dim.above is some(percent) and not is_more_lit_than(percent, elements, minute % 1440) {
        continue
      }

      if dim.during?.has(minute % 1440) else true { lowest = min(lowest, dim.level) }
    }

    // The brightest element is asked first, and the others only wear what it doesn't cover.
    for element in brightest_first {
      for lit in element.pixels(minute % 1440) {
        if lit_so_far.has(lit) { continue }
        lit_so_far.add(lit)
        amounts.get_or_insert(
          Point { x: lit.x + shift.x, y: lit.y + shift.y },
          0,
        ) += element.brightness * lowest
      }
    }

    held += 1
    if held == pattern.minutes_per_shift { (step, held) = ((step + 1) % pattern.shifts.size, 0) }
  }

  amounts
}

type Nudge = Int where -1 <= it <= 1
type Stop = Int where 0 <= it <= 3000
type Hold = Int where 1 <= it <= 100

test "any route to a minute agrees with a plain count" (
  nudges: List<(Nudge, Nudge)>,
  hold: Hold,
  stops: List<Stop>,
  levels: [Level; 4],
  dim_levels: [Level; 2],
) {
  (elements, dims) = (analog_at(levels), dims_at(dim_levels))
  pattern = pattern_of(hold, nudges.map(((x, y)) => (Int(x), Int(y))) + [(0, 0)])
  var wear = wear_of(elements, pattern, dims)
  for stop in stops { wear.seek(stop) }
  expected = model_amounts(elements, dims, pattern, stops.last() else 0)
  expect Map.of(wear.hottest(), hot => (hot.pixel, hot.amount)) == expected
}

test "a jump over many cycles agrees with a plain count" {
  // These start over with the clock after 1, 2, 7 and 11 days.
  pattern = pattern_of(each(1, 320, 7, 11), [(0, 0), (1, 0), (-1, 1)])
  (elements, dims) = each((analog(), List<Dim>()), (analog_at([33, 100, 7, 61]), dims_at([50, 13])))
  var wear = wear_of(elements, pattern, dims)
  wear.seek(each(0, 5000, 60_000))
  wear.seek(25_001)
  expect Map.of(wear.hottest(), hot => (hot.pixel, hot.amount))
    == model_amounts(elements, dims, pattern, 25_001)
}

test "turning down an element or a dim, or adding a dim, adds to no pixel's wear" (
  levels: [(Level, Level); 4],
  dim_levels: [(Level, Level); 2],
  nudges: [(Nudge, Nudge); 3],
  stop: Stop,
) {
  pattern = pattern_of(7, nudges.map(((x, y)) => (Int(x), Int(y))))
  var before = wear_of(
    analog_at(levels.map(pair => max(pair.0, pair.1))),
    pattern,
    dims_at(dim_levels.map(pair => max(pair.0, pair.1)))[..1],
  )
  var after = wear_of(
    analog_at(levels.map(pair => min(pair.0, pair.1))),
    pattern,
    dims_at(dim_levels.map(pair => min(pair.0, pair.1))),
  )
  before.seek(stop)
  after.seek(stop)
  expect round.pixels().all(pixel => after.amount_at(pixel) <= before.amount_at(pixel))
}

// The analog face lights from 4 to 9 pixels, so these are shares that it goes over and under.
type NearShare = Int where 3 <= it <= 10

test "with `above`, any route to a minute agrees with a plain count, in either order of lines" (
  nudges: [(Nudge, Nudge); 3],
  stops: [Stop; 3],
  levels: [Level; 4],
  dim_levels: [Level; 4],
  shares: [NearShare; 2],
  is_reversed: Bool,
) {
  window = clock.Window { start: 1380, end: 600 }
  elements = analog_at(levels)
  dims = dims_at(dim_levels) + [
    Dim { level: dim_levels[2], above: shares[0] },
    Dim { level: dim_levels[3], above: shares[1], during: window },
  ]
  pattern = pattern_of(7, nudges.map(((x, y)) => (Int(x), Int(y))))
  var wear = if is_reversed {
    wear_of(elements.reversed(), pattern, dims.reversed())
  } else {
    wear_of(elements, pattern, dims)
  }

  for stop in stops { wear.seek(stop) }
  expect Map.of(wear.hottest(), hot => (hot.pixel, hot.amount))
    == model_amounts(elements, dims, pattern, stops[2])
}

test "with `above`, turning down an element or adding a dim adds to no pixel's wear" (
  levels: [Level; 4],
  dim_levels: [Level; 3],
  share: NearShare,
  stop: Stop,
) {
  pattern = pattern_of(7, [(0, 0), (1, -1)])
  dims: List<Dim> = [Dim { level: dim_levels[2], above: share }]
  var before = wear_of(analog(), pattern, dims)
  var after = wear_of(analog_at(levels), pattern, dims + dims_at(dim_levels))
  before.seek(stop)
  after.seek(stop)
  expect round.pixels().all(pixel => after.amount_at(pixel) <= before.amount_at(pixel))
}

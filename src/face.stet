// A whole face: the pixels that are lit at each minute of the day, and how brightly, before any
// shift.
import ./brightness { Brightness, Coverage, Dim, Level, dimmed_to, full_brightness }
import ./clock { TimeOfDay, minutes_per_day }
import ./element { Element }
import ./screen { Point, Screen }

// The face in one minute. It has each lit pixel just once, however many elements overlap there.
pub type Snapshot = Map<Point, Brightness>

// Returns the sum of the pixels' brightnesses.
pub fn total_brightness(snapshot: Snapshot) -> Int {
  claim result == snapshot.values().sum()

  var total = 0
  for _, shown in snapshot { total += shown }
  total
}

pub type Face { pub readonly screen: Screen, pub readonly snapshots: List<Snapshot> }
  claim @snapshots.size == minutes_per_day
  claim every snapshot in @snapshots {
    every pixel, _ in snapshot { @screen.has(pixel) }
  }

// `element` is a position in the list of elements.
pub data OffScreen { element: Size, time: TimeOfDay, pixel: Point }

pub fn Face.new(screen: Screen, elements: [Element], dims: [Dim] = []) -> Face {
  claim if succeeds {
    result.screen == screen and result.is_drawn_from(elements, dims)
  }

  // Only a face that does reach off the screen is refused, and the element that's blamed does so.
  claim if fails OffScreen { element, time, pixel } {
    element < elements.size and elements[element].pixels(time).has(pixel) and not screen.has(pixel)
  }

  screen_pixels = screen.pixels().size
  var snapshots = List<Snapshot>()
  for time in 0..minutes_per_day {
    invariant snapshots.size == time and every done, snapshot in snapshots {
      dim = dimmed_to(dims, done, Coverage { lit_pixels: snapshot.size, screen_pixels })
      is_snapshot_of(snapshot, elements, dim, done)
    }

    var snapshot = draw_snapshot(screen, elements, time)
    dim = dimmed_to(dims, time, Coverage { lit_pixels: snapshot.size, screen_pixels })
    dim_snapshot(edit snapshot, dim)
    prove is_snapshot_of(snapshot, elements, dim, time)
    snapshots.push(snapshot)
  }

  Face { screen, snapshots }
}

pub spec fn Face.is_drawn_from(self, elements: [Element], dims: [Dim]) -> Bool {
  every time in 0..minutes_per_day {
    is_snapshot_of(@snapshots[time], elements, dimmed_to(dims, time, @coverage(time)), time)
  }
}

// A pixel is lit exactly when some element covers it, and is as bright as the brightest that does.
pub spec fn is_snapshot_of(
  snapshot: Snapshot,
  elements: [Element],
  dim: Level,
  time: TimeOfDay,
) -> Bool {
  (every pixel: Point { snapshot.has(pixel) == is_covered(elements, time, pixel) })
    and every pixel, shown in snapshot { is_brightest(elements, dim, time, pixel, shown) }
}

pub spec fn Face.coverage(self, time: TimeOfDay) -> Coverage {
  Coverage { lit_pixels: @snapshots[time].size, screen_pixels: @screen.pixels().size }
}

// This face lights the same pixels as the other at every time, and all at full brightness.
pub spec fn Face.is_undimmed_of(self, other: Face) -> Bool {
  @screen == other.screen and every time, snapshot in @snapshots {
    (every pixel: Point { snapshot.has(pixel) == other.snapshots[time].has(pixel) })
      and every _, shown in snapshot { shown == full_brightness }
  }
}

pub fn Face.undimmed(self) -> Face {
  claim result.is_undimmed_of(self)

  var snapshots = copy @snapshots
  for edit snapshot in snapshots { undim(edit snapshot) }
  Face { screen: @screen, snapshots }
}

fn undim(edit snapshot: Snapshot) {
  for _, edit shown in snapshot { shown = full_brightness }
}

pub spec fn is_covered(elements: [Element], time: TimeOfDay, pixel: Point) -> Bool {
  any element in elements { element.pixels(time).has(pixel) }
}

// Once they're dimmed, one of the elements that cover the pixel is this bright, and none of them is
// brighter.
pub spec fn is_brightest(
  elements: [Element],
  dim: Level,
  time: TimeOfDay,
  pixel: Point,
  shown: Int,
) -> Bool {
  (any element in elements {
    element.pixels(time).has(pixel) and element.brightness * dim == shown
  })
    and every element in elements {
      if element.pixels(time).has(pixel) { element.brightness * dim <= shown }
    }
}

// Draws the elements at their own brightness, before any dim.
fn draw_snapshot(screen: Screen, elements: [Element], time: TimeOfDay) -> Snapshot {
  claim if succeeds {
    every pixel, shown in result {
      screen.has(pixel) and is_brightest(elements, 100, time, pixel, shown)
    }
  }

  claim if succeeds {
    every pixel: Point { result.has(pixel) == is_covered(elements, time, pixel) }
  }

  claim if fails OffScreen { element, time: at, pixel } {
    at == time
      and element < elements.size
      and elements[element].pixels(time).has(pixel)
      and not screen.has(pixel)
  }

  var snapshot = Snapshot()
  for index, element in elements {
    // The snapshot is what the elements so far would draw by themselves.
    invariant every pixel: Point {
      snapshot.has(pixel) == any done in 0..index { elements[done].pixels(time).has(pixel) }
    }

    invariant every pixel, shown in snapshot {
      screen.has(pixel) and is_brightest(elements[..index], 100, time, pixel, shown)
    }

    pixels = element.pixels(time)
    if pixels.first_where(pixel => not screen.has(pixel)) is some(pixel) {
      fail OffScreen { element: index, time, pixel }
    }

    light(edit snapshot, pixels, element.brightness * 100)
  }

  snapshot
}

// Before any dim, each brightness is a whole percentage, so nothing is rounded.
fn dim_snapshot(edit snapshot: Snapshot, dim: Level) {
  proved require every _, shown in snapshot { shown % 100 == 0 }
  claim snapshot.size == (old snapshot).size
  claim every pixel: Point { snapshot.has(pixel) == (old snapshot).has(pixel) }
  claim every pixel, shown in snapshot {
    (old snapshot).get(pixel) is some(own) and shown * 100 == own * dim
  }

  for _, edit shown in snapshot { shown = shown / 100 * dim }
}

// Makes these pixels at least this bright.
fn light(edit snapshot: Snapshot, pixels: [Point], least: Brightness) {
  claim every pixel: Point {
    before = (old snapshot).get(pixel)
    snapshot.get(pixel) == if pixels.has(pixel) { max(before else least, least) } else { before }
  }

  for pixel in pixels {
    edit shown = snapshot.get_or_insert(pixel, least)
    shown = max(shown, least)
  }
}

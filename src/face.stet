// A whole face: the pixels that are lit at each minute of the day, and how brightly, before any
// shift.
import ./brightness { Brightness, Coverage, Dim, Level, dimmed_to, full_brightness }
import ./clock { TimeOfDay, minutes_per_day }
import ./element { Element }
import ./screen { Point, Screen }

// A frame has each lit pixel just once, however many elements overlap there.
pub type Frame = Map<Point, Brightness>

// Returns the sum of the pixels' brightnesses.
pub fn total_brightness(frame: Frame) -> Int {
  claim result == frame.values().sum()

  var total = 0
  for _, shown in frame { total += shown }
  total
}

pub type Face { pub readonly screen: Screen, pub readonly frames: List<Frame> }
  claim @frames.size == minutes_per_day
  claim every frame in @frames {
    every pixel, _ in frame { @screen.has(pixel) }
  }

// `element` is a position in the list of elements.
pub data OffScreen { element: Size, time: TimeOfDay, pixel: Point }

pub fn Face.new(screen: Screen, elements: [Element], dims: [Dim] = []) -> Face {
  claim if succeeds {
    result.screen == screen and result.is_drawn_from(elements, dims)
  }

  // Only a face that does reach off the screen is refused, and the element that's blamed does so.
  claim if fails OffScreen { element, time, pixel } {
    element < elements.size and elements[element].pixels(time).has(pixel) and not screen.has(pixel)
  }

  screen_pixels = screen.pixels().size
  var frames = List<Frame>()
  for time in 0..minutes_per_day {
    invariant frames.size == time and every done, frame in frames {
      dim = dimmed_to(dims, done, Coverage { lit_pixels: frame.size, screen_pixels })
      is_frame_of(frame, elements, dim, done)
    }

    var frame = draw_frame(screen, elements, time)
    dim = dimmed_to(dims, time, Coverage { lit_pixels: frame.size, screen_pixels })
    dim_frame(edit frame, dim)
    prove is_frame_of(frame, elements, dim, time)
    frames.push(frame)
  }

  Face { screen, frames }
}

pub spec fn Face.is_drawn_from(self, elements: [Element], dims: [Dim]) -> Bool {
  every time in 0..minutes_per_day {
    is_frame_of(@frames[time], elements, dimmed_to(dims, time, @coverage(time)), time)
  }
}

// A pixel is lit exactly when some element covers it, and is as bright as the brightest that does.
pub spec fn is_frame_of(frame: Frame, elements: [Element], dim: Level, time: TimeOfDay) -> Bool {
  (every pixel: Point { frame.has(pixel) == is_covered(elements, time, pixel) })
    and every pixel, shown in frame { is_brightest(elements, dim, time, pixel, shown) }
}

pub spec fn Face.coverage(self, time: TimeOfDay) -> Coverage {
  Coverage { lit_pixels: @frames[time].size, screen_pixels: @screen.pixels().size }
}

// This face lights the same pixels as the other at every time, and all at full brightness.
pub spec fn Face.is_undimmed_of(self, other: Face) -> Bool {
  @screen == other.screen and every time, frame in @frames {
    (every pixel: Point { frame.has(pixel) == other.frames[time].has(pixel) })
      and every _, shown in frame { shown == full_brightness }
  }
}

pub fn Face.undimmed(self) -> Face {
  claim result.is_undimmed_of(self)

  var frames = copy @frames
  for edit frame in frames { undim(edit frame) }
  Face { screen: @screen, frames }
}

fn undim(edit frame: Frame) {
  for _, edit shown in frame { shown = full_brightness }
}

pub spec fn is_covered(elements: [Element], time: TimeOfDay, pixel: Point) -> Bool {
  any element in elements { element.pixels(time).has(pixel) }
}

// Once they're dimmed, one of the elements that cover the pixel is this bright, and none of them is
// brighter.
pub spec fn is_brightest(
  elements: [Element],
  dim: Level,
  time: TimeOfDay,
  pixel: Point,
  shown: Int,
) -> Bool {
  (any element in elements {
    element.pixels(time).has(pixel) and element.brightness * dim == shown
  })
    and every element in elements {
      if element.pixels(time).has(pixel) { element.brightness * dim <= shown }
    }
}

// Draws the elements at their own brightness, before any dim.
fn draw_frame(screen: Screen, elements: [Element], time: TimeOfDay) -> Frame {
  claim if succeeds {
    every pixel, shown in result {
      screen.has(pixel) and is_brightest(elements, 100, time, pixel, shown)
    }
  }

  claim if succeeds {
    every pixel: Point { result.has(pixel) == is_covered(elements, time, pixel) }
  }

  claim if fails OffScreen { element, time: at, pixel } {
    at == time
      and element < elements.size
      and elements[element].pixels(time).has(pixel)
      and not screen.has(pixel)
  }

  var frame = Frame()
  for index, element in elements {
    // The frame is what the elements so far would draw by themselves.
    invariant every pixel: Point {
      frame.has(pixel) == any done in 0..index { elements[done].pixels(time).has(pixel) }
    }

    invariant every pixel, shown in frame {
      screen.has(pixel) and is_brightest(elements[..index], 100, time, pixel, shown)
    }

    pixels = element.pixels(time)
    if pixels.first_where(pixel => not screen.has(pixel)) is some(pixel) {
      fail OffScreen { element: index, time, pixel }
    }

    light(edit frame, pixels, element.brightness * 100)
  }

  frame
}

// Before any dim, each brightness is a whole percentage, so nothing is rounded.
fn dim_frame(edit frame: Frame, dim: Level) {
  proved require every _, shown in frame { shown % 100 == 0 }
  claim frame.size == (old frame).size
  claim every pixel: Point { frame.has(pixel) == (old frame).has(pixel) }
  claim every pixel, shown in frame {
    (old frame).get(pixel) is some(own) and shown * 100 == own * dim
  }

  for _, edit shown in frame { shown = shown / 100 * dim }
}

// Makes these pixels at least this bright.
fn light(edit frame: Frame, pixels: [Point], least: Brightness) {
  claim every pixel: Point {
    before = (old frame).get(pixel)
    frame.get(pixel) == if pixels.has(pixel) { max(before else least, least) } else { before }
  }

  for pixel in pixels {
    edit shown = frame.get_or_insert(pixel, least)
    shown = max(shown, least)
  }
}

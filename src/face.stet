// A whole face: the pixels that are lit at each minute of the day, before any shift.
import ./clock { TimeOfDay, minutes_per_day }
import ./element { Element }
import ./screen { Point, Screen }

// A frame is a set, so it has a pixel just once however many elements overlap there.
pub type Face { pub readonly screen: Screen, pub readonly frames: List<Set<Point>> }
  claim @frames.size == minutes_per_day
  claim every frame in @frames {
    every pixel in frame { @screen.has(pixel) }
  }

// `element` is a position in the list of elements.
pub data OffScreen { element: Size, time: TimeOfDay, pixel: Point }

pub fn Face.new(screen: Screen, elements: [Element]) -> Face {
  // A pixel is lit exactly when some element covers it.
  claim if succeeds {
    result.screen == screen and every time in 0..minutes_per_day {
      every pixel: Point {
        result.frames[time].has(pixel) == is_covered(elements, time, pixel)
      }
    }
  }

  // Only a face that does reach off the screen is refused, and the element that's blamed does so.
  claim if fails OffScreen { element, time, pixel } {
    element < elements.size and elements[element].pixels(time).has(pixel) and not screen.has(pixel)
  }

  var frames = List<Set<Point>>()
  for time in 0..minutes_per_day { frames.push(draw_frame(screen, elements, time)) }
  Face { screen, frames }
}

pub spec fn is_covered(elements: [Element], time: TimeOfDay, pixel: Point) -> Bool {
  any element in elements { element.pixels(time).has(pixel) }
}

fn draw_frame(screen: Screen, elements: [Element], time: TimeOfDay) -> Set<Point> {
  claim if succeeds {
    every pixel in result { screen.has(pixel) }
  }

  claim if succeeds {
    every pixel: Point { result.has(pixel) == is_covered(elements, time, pixel) }
  }

  claim if fails OffScreen { element, time: at, pixel } {
    at == time
      and element < elements.size
      and elements[element].pixels(time).has(pixel)
      and not screen.has(pixel)
  }

  var frame = Set<Point>()
  for index, element in elements {
    // The prover can do without these two invariants, but only by its longer search.
    invariant every pixel: Point {
      frame.has(pixel) == any done in 0..index { elements[done].pixels(time).has(pixel) }
    }

    spec before = frame
    pixels = element.pixels(time)
    for drawn, pixel in pixels {
      // What's lit is what was before this element, and its pixels so far.
      invariant every other: Point {
        frame.has(other) == (before.has(other) or pixels[..drawn].has(other))
      }

      if not screen.has(pixel) { fail OffScreen { element: index, time, pixel } }
      frame.add(pixel)
    }
  }

  frame
}

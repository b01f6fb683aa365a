// What a change of brightness can and can't do, from a design's lines to its wear, and what decides
// whether a dim applies. Each rule compares two designs.
import ../brightness { Coverage, Dim, dimmed_to }
import ../clock { TimeOfDay, minutes_per_day }
import ../element { Element }
import ../face { Face }
import ../pattern { Pattern }
import ../screen { Point }
import ../wear { worn }

// A design's elements and dims, and the face that they draw.
pub data Drawn { elements: List<Element>, dims: List<Dim>, face: Face }

// The two differ at most in their elements' brightness and in their dims.
pub spec fn have_same_shapes(one: Drawn, other: Drawn) -> Bool {
  one.face.is_drawn_from(one.elements, one.dims)
    and other.face.is_drawn_from(other.elements, other.dims)
    and one.face.screen == other.face.screen
    and one.elements.size == other.elements.size
    and every index, element in one.elements {
      identical(other.elements[index], Element {
        ..element,
        brightness: other.elements[index].brightness,
      })
    }
}

// Elements may have been turned down, and dims may have been lowered, lengthened or added.
pub spec fn is_dimmer(after: Drawn, before: Drawn) -> Bool {
  have_same_shapes(after, before)
    and (every index, element in after.elements {
      element.brightness <= before.elements[index].brightness
    })
    and every time in 0..minutes_per_day {
      every dim in before.dims {
        coverage = before.face.coverage(time)
        if dim.applies_at(time, coverage) {
          any lower in after.dims {
            lower.applies_at(time, coverage) and lower.level <= dim.level
          }
        }
      }
    }
}

pub proof fn dimming_never_adds_wear(
  after: Drawn,
  before: Drawn,
  pattern: Pattern,
  pixel: Point,
  elapsed: Int,
) {
  require is_dimmer(after, before)
  claim worn(after.face, pattern, pixel, elapsed) <= worn(before.face, pattern, pixel, elapsed)

  if elapsed > 0 {
    dimming_never_adds_wear(after, before, pattern, pixel, elapsed - 1)
    no_pixel_is_brighter(after, before, (elapsed - 1) % minutes_per_day)
  }
}

proof fn no_pixel_is_brighter(after: Drawn, before: Drawn, time: TimeOfDay) {
  require is_dimmer(after, before)
  claim every pixel, shown in after.face.snapshots[time] {
    before.face.snapshots[time].get(pixel) is some(was) and shown <= was
  }

  same_pixels_are_lit(after, before, time)
  same_coverage(after.face, before.face, time)
  prove dimmed_to(after.dims, time, after.face.coverage(time))
    <= dimmed_to(before.dims, time, before.face.coverage(time))
}

proof fn same_pixels_are_lit(one: Drawn, other: Drawn, time: TimeOfDay) {
  require have_same_shapes(one, other)
  claim every index, element in one.elements {
    element.pixels(time) == other.elements[index].pixels(time)
  }

  claim every pixel: Point {
    one.face.snapshots[time].has(pixel) == other.face.snapshots[time].has(pixel)
  }
}

// Only which pixels are lit goes into a coverage, so no brightness can change what `above` decides.
proof fn same_coverage(one: Face, other: Face, time: TimeOfDay) {
  require one.screen == other.screen
  require every pixel: Point {
    one.snapshots[time].has(pixel) == other.snapshots[time].has(pixel)
  }

  claim one.coverage(time) == other.coverage(time)
}

pub proof fn same_patterns_are_rejected(one: Drawn, other: Drawn, pattern: Pattern) {
  require have_same_shapes(one, other)
  claim pattern.fits(one.face) == pattern.fits(other.face)

  prove every time in 0..minutes_per_day {
    every pixel: Point {
      one.face.snapshots[time].has(pixel) == other.face.snapshots[time].has(pixel)
    }
  } by {
    same_pixels_are_lit(one, other, time)
  }
}

// The undimmed view has the face of the same design with no `brightness` and no `dim`.
pub proof fn undimmed_face_is_plain(dimmed: Drawn, plain: Drawn, shown: Face, time: TimeOfDay) {
  require have_same_shapes(dimmed, plain) and shown.is_undimmed_of(dimmed.face)
  require plain.dims.is_empty() and every element in plain.elements { element.brightness == 100 }
  claim every pixel: Point {
    shown.snapshots[time].get(pixel) == plain.face.snapshots[time].get(pixel)
  }

  same_pixels_are_lit(dimmed, plain, time)
}

// The same lines, in any order, give each pixel the same brightness.
pub proof fn order_is_ignored(one: Drawn, other: Drawn, time: TimeOfDay) {
  require one.face.is_drawn_from(one.elements, one.dims)
  require other.face.is_drawn_from(other.elements, other.dims)
  require one.face.screen == other.face.screen
  require is_permutation(one.elements, other.elements) and is_permutation(one.dims, other.dims)
  claim every pixel: Point {
    one.face.snapshots[time].get(pixel) == other.face.snapshots[time].get(pixel)
  }

  prove every pixel: Point {
    one.face.snapshots[time].has(pixel) == other.face.snapshots[time].has(pixel)
  }

  same_coverage(one.face, other.face, time)
  prove dimmed_to(one.dims, time, one.face.coverage(time))
    == dimmed_to(other.dims, time, other.face.coverage(time))
}

// With no `above`, how much is lit makes no difference to the dimming.
pub proof fn plain_dims_go_by_the_clock(
  dims: [Dim],
  time: TimeOfDay,
  one: Coverage,
  other: Coverage,
) {
  require every dim in dims { dim.above is none }
  claim dimmed_to(dims, time, one) == dimmed_to(dims, time, other)
}

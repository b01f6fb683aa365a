// How bright a pixel is, and the lines that dim a whole face.
import ./clock { TimeOfDay, Window }

// A percentage that follows `brightness` or `dim to`. Nothing can be dimmed until it's unlit.
pub type Level = Int where 1 <= it <= 100

// A brightness is in hundredths of a percent, so a level of a level needs no rounding.
pub const full_brightness = 100 * 100
pub type Brightness = Int where 1 <= it <= full_brightness

// A share of the round screen, which follows `limit` or `above`.
pub type Percent = Int where 0 <= it <= 100

// How many of the screen's pixels are lit. Each counts in full, however dim it is. Otherwise
// turning an element down could stop a dim from applying, and so add wear.
pub data Coverage { lit_pixels: Size, screen_pixels: Size }

// Dims every element to this share of its own brightness.
pub data Dim { level: Level, above: Percent? = none, during: Window? = none }

pub fn Dim.applies_at(self, time: TimeOfDay, coverage: Coverage) -> Bool {
  // With `above`, it takes more pixels than the most that fit within that share.
  claim result
    == ((@during?.has(time) else true)
      and if @above is some(percent) {
        coverage.lit_pixels > coverage.screen_pixels * percent / 100
      } else {
        true
      })

  if @during is some(window) and not window.has(time) { return false }
  percent = @above else return true
  coverage.lit_pixels * 100 > percent * coverage.screen_pixels
}

// Of the dims that apply at this time, only the lowest counts.
pub fn dimmed_to(dims: [Dim], time: TimeOfDay, coverage: Coverage) -> Level {
  claim every dim in dims {
    if dim.applies_at(time, coverage) { result <= dim.level }
  }

  claim result == 100 or any dim in dims { dim.applies_at(time, coverage) and dim.level == result }

  dims.filter(dim => dim.applies_at(time, coverage)).map(dim => dim.level).min() else 100
}

test "only the lowest dim that applies counts, in either order" {
  night = Dim { level: 50, during: Window { start: 1320, end: 420 } }
  small_hours = Dim { level: 10, during: Window { start: 0, end: 300 } }
  dims = if each(true, false) { [night, small_hours] } else { [small_hours, night] }
  coverage = Coverage { lit_pixels: each(0, 9, 80), screen_pixels: 80 }
  times: List<TimeOfDay> = [0, 299, 300, 419, 420, 1319, 1320]
  expect times.map(time => dimmed_to(dims, time, coverage)) == [10, 10, 50, 50, 100, 100, 50]
  expect times.map(time => dimmed_to([Dim { level: 30 }, small_hours, night], time, coverage))
    == [10, 10, 30, 30, 30, 30, 30]
}

test "a dim applies above its share by any amount, but not at it" {
  (above, screen_pixels, most_undimmed): (Percent, Size, Size) =
    each((0, 80, 0), (10, 80, 8), (12, 3228, 387), (99, 3228, 3195))
  dim = Dim { level: 50, above }
  expect not dim.applies_at(0, Coverage { lit_pixels: most_undimmed, screen_pixels })
  expect dim.applies_at(0, Coverage { lit_pixels: most_undimmed + 1, screen_pixels })
}

expect not Dim { level: 50, above: 100 }.applies_at(0, Coverage { lit_pixels: 1, screen_pixels: 1 })

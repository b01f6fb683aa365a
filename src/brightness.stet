// How bright a pixel is, and the lines that dim a whole face.
import ./clock { TimeOfDay, Window }

// A percentage that follows `brightness` or `dim to`. Nothing can be dimmed until it's unlit.
pub type Level = Int where 1 <= it <= 100

// A brightness is in hundredths of a percent, so a level of a level needs no rounding.
pub const full_brightness = 100 * 100
pub type Brightness = Int where 1 <= it <= full_brightness

// Dims every element to this share of its own brightness.
pub data Dim { level: Level, during: Window? = none }

pub fn Dim.applies_at(self, time: TimeOfDay) -> Bool {
  if @during is some(window) { window.has(time) } else { true }
}

// Of the dims that apply at this time, only the lowest counts.
pub fn dimmed_to(dims: [Dim], time: TimeOfDay) -> Level {
  claim every dim in dims {
    if dim.applies_at(time) { result <= dim.level }
  }

  claim result == 100 or any dim in dims { dim.applies_at(time) and dim.level == result }

  dims.filter(dim => dim.applies_at(time)).map(dim => dim.level).min() else 100
}

test "only the lowest dim that applies counts, in either order" {
  night = Dim { level: 50, during: Window { start: 1320, end: 420 } }
  small_hours = Dim { level: 10, during: Window { start: 0, end: 300 } }
  dims = if each(true, false) { [night, small_hours] } else { [small_hours, night] }
  times: List<TimeOfDay> = [0, 299, 300, 419, 420, 1319, 1320]
  expect times.map(time => dimmed_to(dims, time)) == [10, 10, 50, 50, 100, 100, 50]
  expect times.map(time => dimmed_to([Dim { level: 30 }, small_hours, night], time))
    == [10, 10, 30, 30, 30, 30, 30]
}

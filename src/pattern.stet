// Patterns for nudging the face around, and the rule that rejects one.
import ./clock { TimeOfDay, minutes_per_day }
import ./face { Face }
import ./screen { Point }

pub type MinutesPerShift = Int where it >= 1
pub type Shifts = List<Point> where it.size > 0

// The face moves to each shift in turn, and then starts over. Midnight doesn't restart it.
pub data Pattern { name: Text, minutes_per_shift: MinutesPerShift, shifts: Shifts }

// `minute` counts from the start of the run.
pub fn Pattern.shift_at(self, minute: Size) -> Point {
  claim @shifts.has(result)

  @shifts[minute / @minutes_per_shift % @shifts.size]
}

// A cycle is a number of minutes after which the clock and the pattern both start over.
pub fn Pattern.is_cycle(self, minutes: Int) -> Bool {
  minutes > 0
    and minutes % minutes_per_day == 0
    and minutes % @minutes_per_shift == 0
    and minutes / @minutes_per_shift % @shifts.size == 0
}

// Returns the shortest cycle, unless that's longer than `limit`.
pub fn Pattern.cycle_within(self, limit: Size) -> Size? {
  claim if result is some(cycle) { @is_cycle(cycle) }

  for days in 1..=limit / minutes_per_day {
    if @is_cycle(days * minutes_per_day) { return days * minutes_per_day }
  }

  none
}

// `pixel` is lit at `time`, and `shift` pushes it off the screen.
pub data Rejection { shift: Point, pixel: Point, time: TimeOfDay }

pub spec fn Rejection.is_true_of(self, pattern: Pattern, face: Face) -> Bool {
  pattern.shifts.has(@shift)
    and face.snapshots[@time].has(@pixel)
    and not face.screen.has(@pixel.plus(@shift))
}

pub spec fn Pattern.fits(self, face: Face) -> Bool {
  every snapshot in face.snapshots {
    every pixel, _ in snapshot {
      every shift in @shifts { face.screen.has(pixel.plus(shift)) }
    }
  }
}

// A real watch's pattern isn't in step with its clock, so any shift may meet any time of day.
pub fn Pattern.rejection(self, face: Face) -> Rejection? {
  claim (result is none) == @fits(face)
  claim if result is some(reason) { reason.is_true_of(self, face) }

  for pixel in face.screen.pixels() {
    shift = @shifts.first_where(shift => not face.screen.has(pixel.plus(shift))) else continue
    time = face.snapshots.find_where(snapshot => snapshot.has(pixel)) else continue
    return Rejection { shift, pixel, time }
  }

  none
}

// Finds the minutes when too much of the screen is lit. They're the same under every pattern that
// runs, since a shift that fits neither loses a pixel nor lands two on one.
import ./clock { TimeOfDay, minutes_per_day }
import ./face { Face }

pub type Percent = Int where 0 <= it <= 100

pub type Crowding {
  pub readonly limit: Percent,
  pub readonly screen_pixels: Size,
  // The number of lit pixels at each time of day.
  pub readonly lit: List<Size>,
}
  claim @lit.size == minutes_per_day

pub fn Crowding.new(face: Face, limit: Percent) -> Crowding {
  claim result.limit == limit
  claim every time, frame in face.frames { result.lit[time] == frame.size }

  Crowding {
    limit,
    screen_pixels: face.screen.pixels().size,
    lit: face.frames.map(frame => frame.size),
  }
}

pub fn Crowding.is_crowded(self, time: TimeOfDay) -> Bool {
  @lit[time] * 100 > @limit * @screen_pixels
}

// Returns the time with the most lit, and the earliest of a tie.
pub fn Crowding.worst(self) -> TimeOfDay {
  claim every time, lit in @lit { lit < @lit[result] or lit == @lit[result] and time >= result }

  @lit.find_max_by(lit => lit) else panic("a day has minutes")
}

// Counts the crowded ones among the run's first `elapsed` minutes.
pub fn Crowding.minutes_within(self, elapsed: Size) -> Int {
  var count = 0
  for time in 0..minutes_per_day {
    if @is_crowded(time) {
      count += elapsed / minutes_per_day + Int(time < elapsed % minutes_per_day)
    }
  }

  count
}

// Returns when the next crowded stretch begins, going round the clock. A face that's crowded all
// day has one stretch, from midnight.
pub fn Crowding.next_stretch(self, after: TimeOfDay) -> TimeOfDay? {
  for ahead in 1..=minutes_per_day {
    time = (after + ahead) % minutes_per_day
    before = (after + ahead - 1) % minutes_per_day
    if @is_crowded(time) and not @is_crowded(before) { return time }
  }

  if @is_crowded(0) { 0 } else { none }
}

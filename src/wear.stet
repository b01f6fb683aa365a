// Adds up each pixel's brightness minute by minute, while a face runs under one pattern. So an
// amount of wear is a whole number, in ten-thousandths of a minute at full brightness.
import ./brightness { Brightness, full_brightness }
import ./clock { minutes_per_day }
import ./face { Face, Snapshot }
import ./pattern { Pattern }
import ./screen { Point, Screen, max_diameter }

part proofs/wear

// The amounts cover the run's first `elapsed` minutes.
pub type Wear {
  pub readonly face: Frozen<Face>,
  pub readonly pattern: Pattern,
  pub readonly elapsed: Size,
  amounts: List<Int>,
}
  // A rejected pattern never runs.
  claim @pattern.fits(@face.value)
  claim @amounts.size == max_diameter * max_diameter

  // The amounts depend on how far the run has got, and not on how it got there.
  claim every pixel: Point {
    if is_in_grid(pixel) {
      @amounts[cell(pixel)] == worn(@face.value, @pattern, pixel, @elapsed)
    }
  }

// The sum of this pixel's brightness over the run's first `elapsed` minutes.
pub spec fn worn(face: Face, pattern: Pattern, pixel: Point, elapsed: Int) -> Int {
  // However much overlaps, no pixel wears faster than time passes.
  claim 0 <= result <= max(elapsed, 0) * full_brightness

  if elapsed <= 0 { return 0 }
  minute = elapsed - 1
  snapshot = face.snapshots[minute % minutes_per_day]
  shift = pattern.shifts[minute / pattern.minutes_per_shift % pattern.shifts.size]
  worn(face, pattern, pixel, minute) + brightness_on(snapshot, shift, pixel)
}

// A shift carries each pixel's brightness with it. Where none lands, this is 0.
pub spec fn brightness_on(snapshot: Snapshot, shift: Point, pixel: Point) -> Int {
  claim 0 <= result <= full_brightness
  claim every lit, shown in snapshot {
    if lands_on(lit, shift, pixel) { result == shown }
  }

  claim result == 0 or any lit, _ in snapshot { lands_on(lit, shift, pixel) }

  entry =
    snapshot.entry_list().first_where(entry => lands_on(entry.key, shift, pixel)) else return 0
  entry.value
}

pub spec fn lands_on(lit: Point, shift: Point, pixel: Point) -> Bool {
  lit.x + shift.x == pixel.x and lit.y + shift.y == pixel.y
}

// The wear that the unshifted face leaves in the run's first `elapsed` minutes, over all its
// pixels.
pub spec fn total_worn(face: Face, elapsed: Int) -> Int {
  if elapsed <= 0 { return 0 }
  total_worn(face, elapsed - 1) + face.snapshots[(elapsed - 1) % minutes_per_day].values().sum()
}

// Returns the wear of a pixel that's at full brightness for this long.
pub fn full_wear(minutes: Int) -> Int { minutes * full_brightness }

// This rounds down, so it's only for showing an amount of wear.
pub fn whole_minutes(amount: Int) -> Int { amount / full_brightness }

// Fails with the reason if the pattern is rejected.
pub fn Wear.new(face: Frozen<Face>, pattern: Pattern) -> Wear {
  claim succeeds == pattern.fits(face.value)
  claim if succeeds { result.elapsed == 0 }

  if pattern.rejection(face.value) is some(reason) { fail reason }
  Wear { face, pattern, elapsed: 0, amounts: List.filled(max_diameter * max_diameter, 0) }
}

// Runs forward or back to this minute, by the shortest way.
pub fn Wear.seek(edit self, minute: Size) {
  claim @elapsed == minute
  claim identical(@face, old @face) and @pattern == old @pattern

  distance = (minute - @elapsed).abs()
  if @pattern.cycle_within(minute) is some(cycle) and cycle + minute % cycle < distance {
    @restart()
    @walk_to(cycle)
    @repeat(minute / cycle)
  } else if minute < distance {
    @restart()
  }

  @walk_to(minute)
}

fn Wear.restart(edit self) {
  @amounts = List.filled(@amounts.size, 0)
  @elapsed = 0
}

// Every cycle adds the same wear, so a long jump only has to count the first.
fn Wear.repeat(edit self, times: Size) {
  proved require @pattern.is_cycle(@elapsed)

  proof cycles_add_up(@face.value, @pattern, @elapsed, times)
  @amounts = @amounts.map(amount => amount * times)
  @elapsed *= times
}

fn Wear.walk_to(edit self, minute: Size) {
  claim @elapsed == minute
  claim identical(@face, old @face) and @pattern == old @pattern

  while @elapsed < minute { @step_forward() }
  while @elapsed > minute { @step_back() }
}

fn Wear.step_forward(edit self) {
  tally(edit @amounts, @face.snapshots[@elapsed % minutes_per_day], @pattern.shift_at(@elapsed), 1)
  @elapsed += 1
}

fn Wear.step_back(edit self) {
  require @elapsed > 0

  @elapsed -= 1
  tally(edit @amounts, @face.snapshots[@elapsed % minutes_per_day], @pattern.shift_at(@elapsed), -1)
}

fn tally(edit amounts: List<Int>, snapshot: Snapshot, shift: Point, sign: Int) {
  proved require amounts.size == max_diameter * max_diameter
  proved require every lit, _ in snapshot { is_in_grid(lit.plus(shift)) }
  claim amounts.size == (old amounts).size
  claim every pixel: Point {
    if is_in_grid(pixel) {
      amounts[cell(pixel)]
        == (old amounts)[cell(pixel)] + sign * brightness_on(snapshot, shift, pixel)
    }
  }

  for lit, shown in snapshot { amounts[cell(lit.plus(shift))] += sign * shown }
}

pub fn Wear.amount_at(self, pixel: Point) -> Int {
  require is_in_grid(pixel)
  claim result == worn(@face.value, @pattern, pixel, @elapsed)

  @amounts[cell(pixel)]
}

// Returns the wear of the hottest pixel.
pub fn Wear.peak(self) -> Int {
  claim every pixel: Point {
    if is_in_grid(pixel) { @amount_at(pixel) <= result }
  }

  claim any pixel: Point { is_in_grid(pixel) and @amount_at(pixel) == result }

  index = @amounts.find_max_by(amount => amount) else panic("the grid isn't empty")
  @amount_at(Point { x: index % max_diameter, y: index / max_diameter })
}

pub data HotPixel { pixel: Point, amount: Int }

pub spec fn HotPixel.ranks_above(self, other: HotPixel) -> Bool {
  @amount > other.amount or @amount == other.amount and @pixel.is_before(other.pixel)
}

// Returns the pixels that have any wear, hottest first. Ties are in reading order.
pub fn Wear.hottest(self) -> List<HotPixel> {
  claim every hot in result {
    hot.amount > 0 and hot.amount == worn(@face.value, @pattern, hot.pixel, @elapsed)
  }

  // No pixel that has any wear is left out, wherever it is.
  claim every pixel: Point {
    if worn(@face.value, @pattern, pixel, @elapsed) > 0 {
      any hot in result { hot.pixel == pixel }
    }
  }

  claim every later in 0..result.size {
    every earlier in 0..later { result[earlier].ranks_above(result[later]) }
  }

  // A pattern moves wear around, but never loses or adds any.
  claim result.sum(hot => hot.amount) == total_worn(@face.value, @elapsed)

  proof wear_stays_on_screen(@face.value, @pattern, @elapsed)
  proof wear_is_conserved(@face.value, @pattern, @face.screen.pixels(), @elapsed)
  all = @face.screen.pixels().map(pixel => HotPixel { pixel, amount: @amount_at(pixel) })
  all.filter(hot => hot.amount > 0).sorted_by(hot => -hot.amount)
}

fn is_in_grid(pixel: Point) -> Bool { 0 <= pixel.x < max_diameter and 0 <= pixel.y < max_diameter }

fn cell(pixel: Point) -> Int { pixel.y * max_diameter + pixel.x }

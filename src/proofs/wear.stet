// Lemmas for skipping whole cycles, and for where the wear goes.
part of wear

proof fn cycles_add_up(face: Face, pattern: Pattern, cycle: Size, times: Int) {
  require pattern.is_cycle(cycle) and times >= 0
  claim every pixel: Point {
    minutes_lit(face, pattern, pixel, cycle * times)
      == minutes_lit(face, pattern, pixel, cycle) * times
  }

  if times > 0 {
    cycles_add_up(face, pattern, cycle, times - 1)
    wear_repeats(face, pattern, cycle, cycle * (times - 1))
  }
}

proof fn wear_repeats(face: Face, pattern: Pattern, cycle: Size, more: Int) {
  require pattern.is_cycle(cycle) and more >= 0
  claim every pixel: Point {
    minutes_lit(face, pattern, pixel, cycle + more)
      == minutes_lit(face, pattern, pixel, cycle) + minutes_lit(face, pattern, pixel, more)
  }

  if more > 0 {
    wear_repeats(face, pattern, cycle, more - 1)

    // One cycle later, the pattern has taken a whole number of steps.
    multiple_plus(cycle, more - 1, pattern.minutes_per_shift)

    // Those steps make a whole number of rounds, so it's at the same shift.
    multiple_plus(
      cycle / pattern.minutes_per_shift,
      (more - 1) / pattern.minutes_per_shift,
      pattern.shifts.size,
    )
  }
}

proof fn multiple_plus(multiple: Int, more: Int, divisor: Int) {
  require divisor > 0 and multiple >= 0 and more >= 0 and multiple % divisor == 0
  claim (multiple + more) / divisor == multiple / divisor + more / divisor
  claim (multiple + more) % divisor == more % divisor
}

proof fn wear_stays_on_screen(face: Face, pattern: Pattern, elapsed: Int) {
  require pattern.fits(face)
  claim every pixel: Point {
    if minutes_lit(face, pattern, pixel, elapsed) > 0 { face.screen.has(pixel) }
  }

  if elapsed > 0 { wear_stays_on_screen(face, pattern, elapsed - 1) }
}

proof fn wear_is_conserved(face: Face, pattern: Pattern, pixels: [Point], elapsed: Int) {
  require pattern.fits(face) and pixels.all_distinct(pixel => pixel)
  require every pixel: Point {
    if face.screen.has(pixel) { pixels.has(pixel) }
  }

  claim pixels.sum(pixel => minutes_lit(face, pattern, pixel, elapsed)) == total_lit(face, elapsed)

  if elapsed > 0 {
    minute = elapsed - 1
    frame = face.frames[minute % minutes_per_day]
    shift = pattern.shifts[minute / pattern.minutes_per_shift % pattern.shifts.size]
    wear_is_conserved(face, pattern, pixels, minute)
    shift_keeps_size(frame.keys(), shift, pixels)
    count_same(
      pixels,
      pixel => lands_on(frame, shift, pixel),
      pixel => one_lands_on(frame.keys(), shift, pixel),
    )
    prove pixels.count(pixel => lands_on(frame, shift, pixel)) == frame.size
  }
}

spec fn one_lands_on(lit: [Point], shift: Point, pixel: Point) -> Bool {
  any each in lit { each.x + shift.x == pixel.x and each.y + shift.y == pixel.y }
}

// A shift lands each lit pixel on a different one of `pixels`.
proof fn shift_keeps_size(lit: [Point], shift: Point, pixels: [Point]) {
  require lit.all_distinct(pixel => pixel) and pixels.all_distinct(pixel => pixel)
  require every each in lit {
    any pixel in pixels { each.x + shift.x == pixel.x and each.y + shift.y == pixel.y }
  }

  claim pixels.count(pixel => one_lands_on(lit, shift, pixel)) == lit.size

  if lit.last() is some(last) {
    rest = lit[..lit.size - 1]
    shift_keeps_size(rest, shift, pixels)
    at = pixels.find_where(pixel => last.x + shift.x == pixel.x and last.y + shift.y == pixel.y)
      else 0
    count_differs_at(
      pixels,
      at,
      pixel => one_lands_on(lit, shift, pixel),
      pixel => one_lands_on(rest, shift, pixel),
    )
  }
}

// Lemmas for skipping whole cycles, and for where the wear goes.
part of wear

proof fn cycles_add_up(face: Face, pattern: Pattern, cycle: Size, times: Int) {
  require pattern.is_cycle(cycle) and times >= 0
  claim every pixel: Point {
    worn(face, pattern, pixel, cycle * times) == worn(face, pattern, pixel, cycle) * times
  }

  if times > 0 {
    cycles_add_up(face, pattern, cycle, times - 1)
    wear_repeats(face, pattern, cycle, cycle * (times - 1))
  }
}

proof fn wear_repeats(face: Face, pattern: Pattern, cycle: Size, more: Int) {
  require pattern.is_cycle(cycle) and more >= 0
  claim every pixel: Point {
    worn(face, pattern, pixel, cycle + more)
      == worn(face, pattern, pixel, cycle) + worn(face, pattern, pixel, more)
  }

  if more > 0 {
    wear_repeats(face, pattern, cycle, more - 1)

    // One cycle later, the pattern has taken a whole number of steps.
    multiple_plus(cycle, more - 1, pattern.minutes_per_shift)

    // Those steps make a whole number of rounds, so it's at the same shift.
    multiple_plus(
      cycle / pattern.minutes_per_shift,
      (more - 1) / pattern.minutes_per_shift,
      pattern.shifts.size,
    )
  }
}

proof fn multiple_plus(multiple: Int, more: Int, divisor: Int) {
  require divisor > 0 and multiple >= 0 and more >= 0 and multiple % divisor == 0
  claim (multiple + more) / divisor == multiple / divisor + more / divisor
  claim (multiple + more) % divisor == more % divisor
}

proof fn wear_stays_on_screen(face: Face, pattern: Pattern, elapsed: Int) {
  require pattern.fits(face)
  claim every pixel: Point {
    if worn(face, pattern, pixel, elapsed) > 0 { face.screen.has(pixel) }
  }

  if elapsed > 0 { wear_stays_on_screen(face, pattern, elapsed - 1) }
}

proof fn wear_is_conserved(face: Face, pattern: Pattern, pixels: [Point], elapsed: Int) {
  require pattern.fits(face) and pixels.all_distinct(pixel => pixel)
  require every pixel: Point {
    if face.screen.has(pixel) { pixels.has(pixel) }
  }

  claim pixels.sum(pixel => worn(face, pattern, pixel, elapsed)) == total_worn(face, elapsed)

  if elapsed > 0 {
    minute = elapsed - 1
    snapshot = face.snapshots[minute % minutes_per_day]
    shift = pattern.shifts[minute / pattern.minutes_per_shift % pattern.shifts.size]
    wear_is_conserved(face, pattern, pixels, minute)
    shift_keeps_total(snapshot.entry_list(), shift, pixels)
    prove pixels.sum(pixel => brightness_on(snapshot, shift, pixel)) == snapshot.values().sum()
  }
}

// This is `brightness_on` for some of a snapshot's entries.
spec fn landed(lit: [MapEntry<Point, Brightness>], shift: Point, pixel: Point) -> Int {
  claim result == 0 or any each in lit { lands_on(each.key, shift, pixel) and each.value == result }
  claim result > 0 or every each in lit { not lands_on(each.key, shift, pixel) }

  last = lit.last() else return 0
  if lands_on(last.key, shift, pixel) {
    last.value
  } else {
    landed(lit[..lit.size - 1], shift, pixel)
  }
}

// A shift lands each lit pixel on a different one of `pixels`.
proof fn shift_keeps_total(lit: [MapEntry<Point, Brightness>], shift: Point, pixels: [Point]) {
  require lit.all_distinct(each => each.key) and pixels.all_distinct(pixel => pixel)
  require every each in lit {
    any pixel in pixels { lands_on(each.key, shift, pixel) }
  }

  claim pixels.sum(pixel => landed(lit, shift, pixel)) == lit.sum(each => each.value)

  if lit.last() is some(last) {
    rest = lit[..lit.size - 1]
    shift_keeps_total(rest, shift, pixels)

    // The last entry adds its brightness to the one pixel that it lands on.
    at = pixels.find_where(pixel => lands_on(last.key, shift, pixel)) else 0
    sum_differs_at(
      pixels,
      at,
      pixel => landed(lit, shift, pixel),
      pixel => landed(rest, shift, pixel),
    )
  }
}

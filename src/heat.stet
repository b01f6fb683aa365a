// The heat map's colors.
import extra/tui { Color }
import ./picture { Ink }

// From cold to hot. Each is lighter than the last, so the order doesn't depend on seeing hues.
const ramp: List<(u8, u8, u8)> = [
  (35, 25, 95),
  (105, 25, 120),
  (185, 55, 85),
  (240, 120, 25),
  (250, 200, 50),
  (255, 255, 215),
]

const shades_per_stop = 12

// Both are amounts of wear, in ten-thousandths of a minute. `full` is the most that the whole run
// could leave, so a pixel only gets hotter as it plays, and a color means the same under every
// pattern.
pub fn ink(amount: Int, full: Int) -> Ink {
  require 0 <= amount <= full and full > 0

  if amount == 0 { return picture.unlit }

  // The square root lets the first hours show.
  hottest_shade = (ramp.size - 1) * shades_per_stop
  shade = (amount * hottest_shade * hottest_shade / full).isqrt()
  Ink { color: color_of(shade), strength: shade + 1 }
}

fn color_of(shade: Int) -> Color {
  from = ramp[shade / shades_per_stop]
  to = ramp[shade.ceil_div(shades_per_stop)]
  part = shade % shades_per_stop
  :rgb(blend(from.0, to.0, part), blend(from.1, to.1, part), blend(from.2, to.2, part))
}

fn blend(from: Int, to: Int, part: Int) -> u8 { u8(from + (to - from) * part / shades_per_stop) }

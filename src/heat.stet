// The heat map's colors.
import extra/tui { Color }
import ./picture { Ink }

// From cold to hot. Each is lighter than the last, so the order doesn't depend on seeing hues.
const ramp: List<(u8, u8, u8)> = [
  (35, 25, 95),
  (105, 25, 120),
  (185, 55, 85),
  (240, 120, 25),
  (250, 200, 50),
  (255, 255, 215),
]

const shades_per_stop = 12

// `full` is the most wear that the whole run could leave, so a pixel only gets hotter as it plays,
// and a color means the same under every pattern.
pub fn ink(amount: Int, full: Int) -> Ink {
  require 0 <= amount <= full and full > 0

  if amount == 0 { return picture.unlit }

  // The square root lets the first hours show.
  hottest_shade = (ramp.size - 1) * shades_per_stop
  shade = (amount * hottest_shade * hottest_shade / full).isqrt()
  Ink { color: color_of(shade), strength: shade + 1 }
}

fn color_of(shade: Int) -> Color {
  from = ramp[shade / shades_per_stop]
  to = ramp[shade.ceil_div(shades_per_stop)]
  part = shade % shades_per_stop
  :rgb(blend(from.0, to.0, part), blend(from.1, to.1, part), blend(from.2, to.2, part))
}

fn blend(from: Int, to: Int, part: Int) -> u8 { u8(from + (to - from) * part / shades_per_stop) }

test "one lit minute shows, and only a pixel that's always lit gets the hottest color" {
  expect ink(0, 525_600) == picture.unlit
  expect ink(1, 525_600).color == :rgb(35, 25, 95)
  expect ink(525_599, 525_600).color != :rgb(255, 255, 215)
  expect ink(525_600, 525_600).color == :rgb(255, 255, 215)
}

test "more wear never looks cooler" {
  for minutes in 0..1440 {
    expect ink(minutes, 1440).strength <= ink(minutes + 1, 1440).strength
  }
}

// The pictures' tests take these colors as given, and a strength isn't what the user sees.
test "each shade is lighter than the last" {
  lightness = List.filled_by(61, shade => {
    :rgb(red, green, blue) = color_of(shade) else panic("a shade is an RGB color")
    299 * Int(red) + 587 * Int(green) + 114 * Int(blue)
  })

  for shade in 1..lightness.size { expect lightness[shade - 1] < lightness[shade] }
  for minutes in 1..=1440 {
    expect ink(minutes, 1440).color == color_of(ink(minutes, 1440).strength - 1)
  }
}
